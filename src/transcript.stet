// What an editor has been told. A session sends every reply through here, so that claims can
// compare what the editor knows with what's true. The record is only for proofs, and takes no
// memory.
import ./document { Document, Report }
import ./findings { Finding }
import ./protocol { CallId, Reply }

// Something that an editor can learn about one of its documents.
pub type Fact =
  | reported(Size)             // This paragraph has been checked.
  | underlined(Size, Finding)  // This paragraph has this underline.
  | checked                    // Every paragraph has been checked.

pub spec fn Fact.is_true_of(self, document: Document) -> Bool {
  match self {
    :reported(paragraph) => document.schedule.is_checked.get(paragraph) == true
    :underlined(paragraph, finding) => document.has_underline(paragraph, finding)
    :checked => every is_checked in document.schedule.is_checked { is_checked }
  }
}

pub spec fn Fact.is_listed_in(self, report: Report) -> Bool {
  self is :underlined(paragraph, finding)
    and paragraph == report.paragraph
    and report.findings.has(finding)
}

pub proof fn withdrawal_falsifies_what_it_lists(before: Document, after: Document, report: Report) {
  require after.differs_only_in_underlines(before), after.has_lost(report, before)

  claim every fact: Fact {
    fact.is_true_of(after) == (fact.is_true_of(before) and not fact.is_listed_in(report))
  }
}

// Whether an editor believes a fact about a call, after a reply on that call.
pub spec fn Fact.is_believed_after(self, reply: Reply, was_believed: Bool) -> Bool {
  match reply {
    :findings(report) => was_believed
      or @is_listed_in(report)
      or (self is :reported(paragraph) and paragraph == report.paragraph)
    :withdrawn(report) => was_believed and not @is_listed_in(report)
    :checked => was_believed or self is :checked
    :closed => false
    :loaded(_) | :corrections(_) | :added | :error(_) => was_believed
  }
}

pub data Sent { call: CallId, reply: Reply }

spec fn is_believed(sent: [Sent], call: CallId, fact: Fact) -> Bool {
  last = sent.last() else return false
  was_believed = is_believed(sent[..sent.size - 1], call, fact)
  if last.call == call { fact.is_believed_after(last.reply, was_believed) } else { was_believed }
}

pub type Transcript { pub readonly sent: ProofOnly<List<Sent>> }

pub fn Transcript.new() -> Transcript {
  claim every call: CallId {
    every fact: Fact { not result.says(call, fact) }
  }

  Transcript { sent: proof_only([]) }
}

// Whether an editor that has followed every reply believes this about a call.
pub spec fn Transcript.says(self, call: CallId, fact: Fact) -> Bool {
  opaque
  is_believed(@sent, call, fact)
}

// Nothing is reported twice, and only what's underlined is withdrawn.
pub spec fn Transcript.is_news(self, call: CallId, reply: Reply) -> Bool {
  match reply {
    :findings(report) => not @says(call, :reported(report.paragraph))
    :withdrawn(report) => every finding in report.findings {
      @says(call, :underlined(report.paragraph, finding))
    }
    :checked => not @says(call, :checked)
    :closed | :loaded(_) | :corrections(_) | :added | :error(_) => true
  }
}

pub fn Transcript.tell<E>(
  edit self,
  call: CallId,
  take reply: Reply,
  send: fn(CallId, take Reply) fails E,
) fails E {
  proved require @is_news(call, reply)

  claim @sent == old @sent + [Sent { call, reply: old reply }]
  claim every other: CallId {
    every fact: Fact {
      @says(other, fact)
        == if other == call {
          fact.is_believed_after(old reply, (old self).says(call, fact))
        } else {
          (old self).says(other, fact)
        }
    }
  }

  @sent = proof_only(@sent + [Sent { call, reply }])
  send(call, reply)
}

// Whether the editor believes just what's true of a document.
pub spec fn Transcript.describes(self, call: CallId, document: Document) -> Bool {
  opaque
  every fact: Fact { @says(call, fact) == fact.is_true_of(document) }
}

pub spec fn Transcript.is_silent_on(self, call: CallId) -> Bool {
  every fact: Fact { not @says(call, fact) }
}

// Whether the two say the same of every call but this one.
pub spec fn Transcript.differs_only_on(self, call: CallId, before: Transcript) -> Bool {
  every other: CallId {
    other == call or every fact: Fact { @says(other, fact) == before.says(other, fact) }
  }
}
