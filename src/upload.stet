// Turns an uploaded dictionary into the form that words are looked up in.
import ./affixes { Rule }
import ./condition
import ./dictionary { Dictionary, Stem }
import ./protocol { Refusal, Upload }
import ./writing

pub fn load(upload: Upload) -> Dictionary fails Refusal {
  stems =
    upload.stems.map(stem => Stem { word: normalize(stem.word), flags: stem.flags.char_list() })

  Dictionary(stems, upload.prefixes.map(load_rule), upload.suffixes.map(load_rule))
}

fn load_rule(rule: protocol.Rule) -> Rule fails Refusal {
  Rule {
    flag: rule.flag,
    strip: normalize(rule.strip),
    add: normalize(rule.add),
    condition: condition.parse(normalize(rule.condition)) else fail Refusal(
      :bad_request,
      "the brackets in the condition {rule.condition} don't pair up",
    ),
    combines: rule.combines,
  }
}

fn normalize(text: Str) -> List<Char> { writing.normalize(text.char_list()) }
