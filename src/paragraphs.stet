// A document's text. In a message it's a list of strings, which is put into pages as it's decoded.
import ./paged_list { PagedList }
import ./words

pub type Paragraph = Text where it.size <= 1 << 20
pub type Texts = List<Paragraph> where it.size <= 1 << 20

// Roughly the bytes that it takes to keep, or to check, a paragraph. Even an empty one takes some.
pub fn weight_of(paragraph: Str) -> Int { paragraph.size + 64 }

// What README.md counts toward a connection's quota: the text, and 64 bytes for each paragraph.
pub spec fn total_weight(texts: [Paragraph]) -> Int { texts.sum(text => text.size + 64) }

// The words are counted once, since counting a whole book's would be too slow for each keystroke.
pub data Counted { text: Paragraph, most_words: Int }

fn bytes_in(paragraph: Counted) -> Int { paragraph.text.size }

pub type Paragraphs { pub readonly size: Size, list: PagedList<Counted> }
  claim @size == @list.size

pub Paragraphs is StandIn {
  fn stand_in(self) -> Texts {
    List.filled_by(@size, paragraph => Paragraph(@at(paragraph)))
  }

  fn from_stand_in(take texts: Texts) -> Paragraphs? { Paragraphs(texts) }
}

pub spec fn Paragraphs.all(self) -> [Paragraph] {
  opaque

  claim result.size == @size

  @list.all().map(paragraph => paragraph.text)
}

pub fn Paragraphs.new(texts: [Paragraph]) -> Paragraphs {
  claim result.all() == texts

  list = PagedList.of(texts, text => Counted { text, most_words: words.most_in(text) }, bytes_in)
  Paragraphs { size: list.size, list }
}

pub fn Paragraphs.at(self, paragraph: Size) -> read Paragraph {
  require paragraph < @size

  claim result == @all()[paragraph]

  @list.at(paragraph).text
}

pub fn Paragraphs.weight(self) -> Int {
  claim result == total_weight(@all())

  @list.sum(paragraph => weight_of(paragraph.text))
}

pub fn Paragraphs.spliced(self, start: Size, end: Size, added: Paragraphs) -> Paragraphs {
  require start <= end <= @size

  claim result.all() == @all()[..start] + added.all() + @all()[end..]

  list = @list.spliced(start, end, added.list, bytes_in)
  Paragraphs { size: list.size, list }
}

// Visits each paragraph and its number, in order.
pub fn Paragraphs.visit(self, visit: fn(Size, Counted)) { @list.visit(visit) }
