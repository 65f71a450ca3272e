// Turns an uploaded dictionary into the form that words are looked up in.
import ./affixes { Rule }
import ./condition { Condition }
import ./dictionary { Dictionary, Stem }
import ./protocol { Refusal, Upload }
import ./writing

const max_condition_size = 32

pub fn load(upload: Upload) -> Dictionary fails Refusal {
  stems =
    upload.stems.map(stem => Stem { word: normalize(stem.word), flags: stem.flags.char_list() })

  Dictionary(stems, upload.prefixes.map(load_rule), upload.suffixes.map(load_rule))
}

fn load_rule(rule: protocol.Rule) -> Rule fails Refusal {
  Rule {
    flag: rule.flag,
    strip: normalize(rule.strip),
    add: normalize(rule.add),
    condition: load_condition(rule.condition),
    combines: rule.combines,
  }
}

fn load_condition(pattern: Str) -> Condition fails Refusal {
  parsed = condition.parse(normalize(pattern))
    else fail Refusal(:bad_request, "the brackets in the condition {pattern} don't pair up")
  if parsed.size > max_condition_size {
    fail Refusal(:bad_request, "a condition can't test over {max_condition_size} characters")
  }

  parsed
}

fn normalize(text: Str) -> List<Char> { writing.normalize(text.char_list()) }
