// Turns an uploaded dictionary into the form that words are looked up in.
import ./affixes { Rule }
import ./condition { Condition }
import ./dictionary { Dictionary, Stem }
import ./protocol { Refusal, Upload }
import ./writing

const max_condition_size = 32

spec fn is_stem_from(stem: Stem, sent: protocol.Stem) -> Bool {
  stem.word == writing.normalize(sent.word.char_list()) and stem.flags == sent.flags.char_list()
}

spec fn is_rule_from(rule: Rule, sent: protocol.Rule) -> Bool {
  rule.flag == sent.flag
    and rule.combines == sent.combines
    and rule.strip == writing.normalize(sent.strip.char_list())
    and rule.add == writing.normalize(sent.add.char_list())
    and is_condition_from(rule.condition, sent.condition)
}

spec fn is_condition_from(loaded: Condition, pattern: Str) -> Bool {
  condition.plain_form(pattern.char_list()) is some(plain)
    and condition.is_written_as(loaded, plain)
}

spec fn are_rules_from(rules: [Rule], sent: [protocol.Rule]) -> Bool {
  rules.size == sent.size and every i in 0..sent.size { is_rule_from(rules[i], sent[i]) }
}

// Whether a dictionary has just the stems and rules that were uploaded.
pub spec fn is_from(dictionary: Dictionary, upload: Upload) -> Bool {
  dictionary.stems.size == upload.stems.size
    and (every i in 0..upload.stems.size { is_stem_from(dictionary.stems[i], upload.stems[i]) })
    and are_rules_from(dictionary.prefixes.all, upload.prefixes)
    and are_rules_from(dictionary.suffixes.all, upload.suffixes)
}

spec fn is_valid_pattern(pattern: Str) -> Bool {
  any written: Condition { written.size <= 32 and is_condition_from(written, pattern) }
}

pub spec fn is_valid(upload: Upload) -> Bool {
  (every rule in upload.prefixes { is_valid_pattern(rule.condition) })
    and every rule in upload.suffixes { is_valid_pattern(rule.condition) }
}

// Roughly the most bytes that loading takes, with the indexes and the copy into a Frozen.
// test/grow_until_busy.stet fails if this is too low.
pub fn memory_to_load(upload: Upload) -> Int {
  upload.stems.sum(stem => 850 + 36 * stem.word.size + 24 * stem.flags.size)
    + upload.prefixes.sum(memory_for_rule)
    + upload.suffixes.sum(memory_for_rule)
}

fn memory_for_rule(rule: protocol.Rule) -> Int {
  classes = min(rule.condition.size, max_condition_size)
  1100 + 250 * classes + 36 * (rule.strip.size + rule.add.size) + 24 * rule.condition.size
}

pub fn load(upload: Upload) -> Dictionary fails Refusal {
  // **The dictionary is the one that was sent,** and only a bad condition gets it refused.
  claim if succeeds { is_from(result, upload) }
  claim succeeds == is_valid(upload)

  stems =
    upload.stems.map(stem => Stem { word: normalize(stem.word), flags: stem.flags.char_list() })

  Dictionary(stems, upload.prefixes.map(load_rule), upload.suffixes.map(load_rule))
}

fn load_rule(rule: protocol.Rule) -> Rule fails Refusal {
  claim if succeeds { is_rule_from(result, rule) }
  claim succeeds == is_valid_pattern(rule.condition)

  Rule {
    flag: rule.flag,
    strip: normalize(rule.strip),
    add: normalize(rule.add),
    condition: load_condition(rule.condition),
    combines: rule.combines,
  }
}

fn load_condition(pattern: Str) -> Condition fails Refusal {
  plain = condition.plain_form(pattern.char_list()) else fail Refusal(
    :bad_request,
    "two neighbors in the brackets of the condition {pattern} would make one character",
  )
  parsed = condition.parse(plain)
    else fail Refusal(:bad_request, "the brackets in the condition {pattern} don't pair up")
  if parsed.size > max_condition_size {
    fail Refusal(:bad_request, "a condition can't test over {max_condition_size} characters")
  }

  parsed
}

fn normalize(text: Str) -> List<Char> { writing.normalize(text.char_list()) }
