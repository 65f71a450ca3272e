// What an editor has been told. A session sends every reply through here, so that claims can
// compare what the editor knows with what's true. The record is only for proofs, and takes no
// memory.
import ./document { Document, Report }
import ./findings { Finding }
import ./lexicon { Lexicon }
import ./paragraphs { Paragraph }
import ./protocol { CallId, Edited, Reply }
import ./splice { Splice }

// Something that an editor can learn about one of its documents.
pub type Fact =
  | reported(Size)             // This paragraph has been checked.
  | underlined(Size, Finding)  // This paragraph has this underline.
  | checked                    // This version has been checked to its end.

pub spec fn Fact.is_true_of(self, document: Document) -> Bool {
  match self {
    :reported(paragraph) => document.is_checked(paragraph)
    :underlined(paragraph, finding) => document.has_underline(paragraph, finding)
    :checked => document.is_finished()
  }
}

pub spec fn Fact.is_listed_in(self, report: Report) -> Bool {
  self is :underlined(paragraph, finding)
    and paragraph == report.paragraph
    and report.findings.has(finding)
}

pub proof fn withdrawal_falsifies_what_it_lists(before: Document, after: Document, report: Report) {
  require after.differs_only_in_underlines(before), after.has_lost(report, before)

  claim every fact: Fact {
    fact.is_true_of(after) == (fact.is_true_of(before) and not fact.is_listed_in(report))
  }
}

pub proof fn beginning_rechecks_changes_no_fact(
  before: Document,
  after: Document,
  removed: Lexicon,
) {
  require after.has_begun_rechecks(removed, before)

  claim every fact: Fact { fact.is_true_of(after) == fact.is_true_of(before) }
}

// The same fact in the numbers from before an edit, or none if it has to be learned again.
pub spec fn Fact.before(self, splice: Splice) -> Fact? {
  match self {
    :reported(paragraph) => :reported(try Size.of(try splice.old_number(paragraph)))
    :underlined(paragraph, finding) =>
      :underlined(try Size.of(try splice.old_number(paragraph)), finding)
    :checked => none
  }
}

pub proof fn edit_renumbers_the_facts(
  before: Document,
  after: Document,
  splice: Splice,
  added: [Paragraph],
) {
  require after.is_edit_of(before, splice, added)

  claim every fact: Fact {
    fact is :checked
      or fact.is_true_of(after) == (fact.before(splice) is some(was) and was.is_true_of(before))
  }
}

// Whether an editor believes a fact about a call, after any reply on that call but `edited`.
pub spec fn Fact.is_believed_after(self, reply: Reply, was_believed: Bool) -> Bool {
  match reply {
    :findings(report) => was_believed
      or @is_listed_in(report)
      or (self is :reported(paragraph) and paragraph == report.paragraph)
    :withdrawn(report) => was_believed and not @is_listed_in(report)
    :checked => was_believed or self is :checked
    :closed => false
    :edited(_) | :loaded(_) | :corrections(_) | :added | :removed | :error(_) => was_believed
  }
}

// `splice` is the edit that an `edited` answers. It isn't on the wire, since the editor asked for
// it.
pub data Sent { call: CallId, reply: Reply, splice: Splice? = none }

spec fn is_believed(sent: [Sent], call: CallId, fact: Fact) -> Bool {
  last = sent.last() else return false
  earlier = sent[..sent.size - 1]
  if last.call == call and last.splice is some(splice) {
    return fact.before(splice) is some(was) and is_believed(earlier, call, was)
  }

  was_believed = is_believed(earlier, call, fact)
  if last.call == call { fact.is_believed_after(last.reply, was_believed) } else { was_believed }
}

pub type Transcript { pub readonly sent: ProofOnly<List<Sent>> }

pub fn Transcript.new() -> Transcript {
  claim every call: CallId {
    every fact: Fact { not result.says(call, fact) }
  }

  Transcript { sent: proof_only([]) }
}

// Whether an editor that has followed every reply believes this about a call.
pub spec fn Transcript.says(self, call: CallId, fact: Fact) -> Bool {
  opaque
  is_believed(@sent, call, fact)
}

// Nothing is reported twice, but by `tell_again`, and only what's underlined is withdrawn.
pub spec fn Transcript.is_news(self, call: CallId, reply: Reply) -> Bool {
  match reply {
    :findings(report) => not @says(call, :reported(report.paragraph))
    :withdrawn(report) => every finding in report.findings {
      @says(call, :underlined(report.paragraph, finding))
    }
    :checked => not @says(call, :checked)
    :edited(_) => false  // It goes through `tell_edited`.
    :closed | :loaded(_) | :corrections(_) | :added | :removed | :error(_) => true
  }
}

pub fn Transcript.tell<E>(
  edit self,
  call: CallId,
  take reply: Reply,
  send: fn(CallId, take Reply) fails E,
) fails E {
  proved require @is_news(call, reply)

  claim @sent == old @sent + [Sent { call, reply: old reply }]
  claim every other: CallId {
    every fact: Fact {
      @says(other, fact)
        == if other == call {
          fact.is_believed_after(old reply, (old self).says(call, fact))
        } else {
          (old self).says(other, fact)
        }
    }
  }

  @sent = proof_only(@sent + [Sent { call, reply }])
  send(call, reply)
}

// Reports a paragraph a second time, which only the removal of a personal word calls for.
pub fn Transcript.tell_again<E>(
  edit self,
  call: CallId,
  take report: Report,
  send: fn(CallId, take Reply) fails E,
) fails E {
  // It repeats the paragraph's underlines, so the editor may add it to them or replace them by it.
  proved require @says(call, :reported(report.paragraph))
  proved require every finding: Finding {
    if @says(call, :underlined(report.paragraph, finding)) { report.findings.has(finding) }
  }

  claim @sent == old @sent + [Sent { call, reply: :findings(old report) }]
  claim @differs_only_on(call, old self)
  claim every fact: Fact {
    @says(call, fact) == ((old self).says(call, fact) or fact.is_listed_in(old report))
  }

  @sent = proof_only(@sent + [Sent { call, reply: :findings(report) }])
  send(call, :findings(report))
}

// The editor renumbers what it knows of the call, and forgets the replaced paragraphs and
// `checked`.
pub fn Transcript.tell_edited<E>(
  edit self,
  call: CallId,
  edited: Edited,
  splice: Splice,
  send: fn(CallId, take Reply) fails E,
) fails E {
  claim @sent == old @sent + [Sent { call, reply: :edited(edited), splice }]
  claim @differs_only_on(call, old self)
  claim every fact: Fact {
    @says(call, fact) == (fact.before(splice) is some(was) and (old self).says(call, was))
  }

  @sent = proof_only(@sent + [Sent { call, reply: :edited(edited), splice }])
  send(call, :edited(edited))
}

// Whether the editor believes just what's true of a document.
pub spec fn Transcript.describes(self, call: CallId, document: Document) -> Bool {
  opaque
  every fact: Fact { @says(call, fact) == fact.is_true_of(document) }
}

// Whether it would, apart from `checked`, once it had heard of this edit.
pub spec fn Transcript.is_one_edit_behind(
  self,
  call: CallId,
  document: Document,
  splice: Splice,
) -> Bool {
  opaque
  every fact: Fact {
    fact is :checked
      or fact.is_true_of(document) == (fact.before(splice) is some(was) and @says(call, was))
  }
}

pub spec fn Transcript.is_silent_on(self, call: CallId) -> Bool {
  every fact: Fact { not @says(call, fact) }
}

// Whether the two say the same of every call but this one.
pub spec fn Transcript.differs_only_on(self, call: CallId, before: Transcript) -> Bool {
  every other: CallId {
    other == call or every fact: Fact { @says(other, fact) == before.says(other, fact) }
  }
}

// The last reply since `before`, if there is one and it's on this call. A `checked` that comes at
// once after an `edited` is passed over.
pub spec fn Transcript.answer_since(self, before: Transcript, call: CallId) -> Reply? {
  count = @sent.size - before.sent.size
  if count <= 0 { return none }
  first = @sent[before.sent.size]
  last = @sent[@sent.size - 1]
  answer = if count == 2 and first.reply is :edited(_) and last.reply is :checked {
    first
  } else {
    last
  }

  if answer.call == call and last.call == call { answer.reply } else { none }
}
