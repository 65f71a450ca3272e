// Compares a session with a plain model, which lists every form of every stem and calls none of the
// server's code. Words have only three letters to choose from, so that rules often overlap.
import ./document { Paragraph }
import ./findings { Finding }
import ./similarity

table Letter | text: Str {
  a          | "a"
  b          | "b"
  accented   | "é"
}

type Word { first: Letter, second: Letter?, third: Letter?, fourth: Letter? }
type Affix = (Letter?, Letter?)
type Test = anything | is_letter(Letter) | is_not_letter(Letter)

type ModelRule { is_x: Bool, strip: Letter?, add: Affix, test: Test, combines: Bool }
type ModelStem { word: Word, has_x: Bool, has_y: Bool }

type ModelDictionary {
  stems: List<ModelStem>,
  prefixes: List<ModelRule>,
  suffixes: List<ModelRule>,
} where stems.size <= 8 and prefixes.size <= 4 and suffixes.size <= 4

fn spell(letters: [Letter?]) -> Text { letters.filter_map(l => l).map(l => l.text).join("") }

fn Word.text(self) -> Text { spell([@first, @second, @third, @fourth]) }

fn ModelStem.allows(self, rule: ModelRule) -> Bool {
  if rule.is_x { @has_x } else { @has_y }
}

fn ModelRule.passes(self, has_letter: fn(Str) -> Bool) -> Bool {
  match @test {
    :anything => true
    :is_letter(letter) => has_letter(letter.text)
    :is_not_letter(letter) => Letter.all.any(other => other != letter and has_letter(other.text))
  }
}

fn ModelRule.before(self, base: Str) -> Text? {
  if not @passes(letter => base.starts_with(letter)) { return none }
  spell([@add.0, @add.1]) + (try base.strip_prefix(spell([@strip])))
}

fn ModelRule.after(self, base: Str) -> Text? {
  if not @passes(letter => base.ends_with(letter)) { return none }
  (try base.strip_suffix(spell([@strip]))) + spell([@add.0, @add.1])
}

fn ModelDictionary.forms(self) -> Set<Text> {
  var forms = Set<Text>()
  for stem in @stems {
    prefixes = @prefixes.filter(rule => stem.allows(rule))
    forms.add(stem.word.text())
    forms.extend(prefixes.filter_map(prefix => prefix.before(stem.word.text())))
    for suffix in @suffixes.filter(rule => stem.allows(rule)) {
      form = suffix.after(stem.word.text()) else continue
      forms.add(form)
      combining = prefixes.filter(prefix => prefix.combines and suffix.combines)
      forms.extend(combining.filter_map(prefix => prefix.before(form)))
    }
  }

  forms
}

fn ModelRule.upload(self) -> protocol.Rule {
  protocol.Rule {
    flag: if @is_x { 'x' } else { 'y' },
    strip: spell([@strip]),
    add: spell([@add.0, @add.1]),
    condition: match @test {
      :anything => ""
      :is_letter(letter) => "{letter.text}"
      :is_not_letter(letter) => "[^{letter.text}]"
    },
    combines: @combines,
  }
}

fn ModelDictionary.upload(self) -> Upload {
  Upload {
    stems: @stems.map(stem => protocol.Stem {
      word: stem.word.text(),
      flags: "x".repeat(Int(stem.has_x)) + "y".repeat(Int(stem.has_y)),
    }),
    prefixes: @prefixes.map(rule => rule.upload()),
    suffixes: @suffixes.map(rule => rule.upload()),
  }
}

// ## An editor, which knows only what it has sent and been told

type Tab {
  paragraphs: List<List<Word>>,
  screen: Screen,
  credit: Int,
  underlines: Map<Int, List<Finding>> = Map(),  // for each paragraph that has been reported
  is_checked: Bool = false,
}

type Editor { session: Session = Session(), known: Set<Text>, tabs: Map<CallId, Tab> = Map() }

fn Editor.new(dictionary: ModelDictionary) -> Editor {
  var editor = Editor { known: dictionary.forms() }
  _ = editor.ask(0, :dictionary(dictionary.upload()))
  editor
}

fn Editor.ask(edit self, call: CallId, take request: Request) -> List<Reply> {
  var replies = List<(CallId, Reply)>()
  @session.handle(call, request, (to, take reply) => replies.push((to, reply)))
  for (to, reply) in replies { @hear(to, reply) }
  replies.map(((_, reply)) => reply)
}

fn Editor.hear(edit self, call: CallId, reply: Reply) {
  expect reply is not :error(_)
  edit tab = @tabs.get(call) else return
  match reply {
    :findings(report) => {
      expect tab.credit > 0 and not tab.underlines.has(report.paragraph)
      tab.credit -= 1
      tab.underlines[report.paragraph] = report.findings
    }
    :withdrawn(report) => {
      expect report.findings.all(finding => tab.underlines[report.paragraph].has(finding))
      tab.underlines[report.paragraph].retain(finding => not report.findings.has(finding))
    }
    :checked => {
      expect not tab.is_checked
      tab.is_checked = true
    }
    else => {}
  }
}

fn Tab.shows(self, paragraph: Int) -> Bool { @screen.start <= paragraph < @screen.end }

fn Tab.is_waiting_on_screen(self) -> Bool {
  @credit > 0 and any at in @screen.start..@screen.end { not @underlines.has(at) }
}

// Lets the server check one paragraph, and returns false if it has none.
fn Editor.wait(edit self) -> Bool {
  turn = @session.next_turn() else return false
  is_waiting_on_screen = @tabs.any((_, tab) => tab.is_waiting_on_screen())
  var replies = List<(CallId, Reply)>()
  _ = @session.take_turn(turn, (to, take reply) => replies.push((to, reply)))
  for (to, reply) in replies {
    if reply is :findings(report) {
      expect @tabs[to].shows(report.paragraph) == is_waiting_on_screen
    }

    @hear(to, reply)
  }

  true
}

// The words are joined by a space and an emoji, which are three UTF-16 units.
fn Editor.expected_findings(self, paragraph: [Word]) -> List<Finding> {
  var expected = List<Finding>(), start = 0
  for word in paragraph.map(word => word.text()) {
    end = start + word.char_count()
    if not @known.has(word) { expected.push(Finding { start, end, word }) }
    start = end + 3
  }

  expected
}

fn Editor.expect_true_underlines(self) {
  for _, tab in @tabs {
    expect tab.is_checked == (tab.underlines.size == tab.paragraphs.size)
    for at, findings in tab.underlines { expect findings == @expected_findings(tab.paragraphs[at]) }
  }
}

type TabId = u32 where 1 <= it <= 3

type Step =
  | open(TabId, List<List<Word>>, u8, u8)
  | scroll(TabId, u8, u8)
  | more(TabId)
  | close(TabId)
  | add_word(Word)
  | wait

fn screen_in(paragraph_count: Size, from: u8, size: u8) -> Screen {
  start = Int(from) % (paragraph_count + 1)
  Screen { start, end: min(start + Int(size) % 3, paragraph_count) }
}

fn Editor.take_step(edit self, step: Step) {
  match step {
    :open(call, paragraphs, from, size) => if not @tabs.has(call) {
      screen = screen_in(paragraphs.size, from, size)
      @tabs[call] = Tab { paragraphs, screen, credit: 2 }
      texts: List<Paragraph> =
        paragraphs.map(words => Paragraph(words.map(word => word.text()).join(" 😀")))
      _ = @ask(call, :check(Opening { paragraphs: texts, unit: :utf16, screen, credit: 2 }))
    }
    :scroll(call, from, size) => if @tabs.has(call) {
      screen = screen_in(@tabs[call].paragraphs.size, from, size)
      @tabs[call].screen = screen
      _ = @ask(call, :scroll(Scroll { screen }))
    }
    :more(call) => if @tabs.has(call) {
      @tabs[call].credit += 2
      _ = @ask(call, :more(More { credit: 2 }))
    }
    :close(call) => if @tabs.swap_remove(call) is not none { _ = @ask(call, :close) }
    :add_word(word) => {
      @known.add(word.text())
      _ = @ask(0, :add_word(NewWord { word: word.text() }))
    }
    :wait => _ = @wait()
  }
}

test "an editor's underlines are always the model's, however it scrolls" (
  dictionary: ModelDictionary,
  steps: List<Step>,
) {
  var editor = Editor(dictionary)
  for step in steps {
    editor.take_step(step)
    editor.expect_true_underlines()
  }

  for call in editor.tabs.keys() {
    while not editor.tabs[call].is_checked {
      editor.take_step(:more(call))
      expect editor.wait()
    }
  }

  editor.expect_true_underlines()
}

test "the corrections are all the known words within two edits, nearest first" (
  dictionary: ModelDictionary,
  personal: Word,
  typo: Word,
) {
  var editor = Editor(dictionary)
  editor.take_step(:add_word(personal))
  [:corrections(offered)] =
    editor.ask(0, :suggest(Query { word: typo.text(), limit: 100 })) else panic("no corrections")

  chars = typo.text().char_list()
  near = editor.known.keys()
    .filter(form => form != "" and 1 <= similarity.plain_distance(form.char_list(), chars) <= 2)
  expect offered.words.sorted() == near.sorted()
  expect offered.words.is_sorted_by(form => similarity.plain_distance(form.char_list(), chars))
}

// ## Quotas

// Returns the code that a request is refused with, if it is.
fn Session.refuses(edit self, call: CallId, take request: Request) -> protocol.ErrorCode? {
  var code: protocol.ErrorCode? = none
  @handle(call, request, (_, take reply) => {
    if reply is :error(refusal) { code = refusal.code }
  })

  code
}

fn session_with(quotas: Quotas) -> Session {
  var session = Session(quotas)
  expect session.refuses(0, :dictionary(Upload { stems: [] })) is none
  session
}

test "closing a document makes room for another" {
  var session = session_with(each(Quotas { documents: 2 }, Quotas { weight: 2 * (3 + 64) }))
  check: Request = :check(Opening { paragraphs: ["teh"] })
  expect session.refuses(1, check) is none
  expect session.refuses(2, check) is none
  expect session.refuses(3, check) == :over_quota
  expect session.refuses(1, :close) is none
  expect session.refuses(3, check) is none
}

test "a personal word counts once toward the quota" {
  var session = session_with(Quotas { personal_words: 1 })
  expect session.refuses(1, :add_word(NewWord { word: "zork" })) is none
  expect session.refuses(1, :add_word(NewWord { word: "zork" })) is none
  expect session.refuses(1, :add_word(NewWord { word: "grue" })) == :over_quota
}
