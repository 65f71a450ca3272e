// Turns an uploaded dictionary into the form that words are looked up in.
import ./affixes { Rule }
import ./condition
import ./dictionary { Dictionary, Stem }
import ./protocol { Refusal, Upload }

pub fn load(upload: Upload) -> Dictionary fails Refusal {
  stems =
    upload.stems.map(stem => Stem { word: stem.word.char_list(), flags: stem.flags.char_list() })

  Dictionary(stems, upload.prefixes.map(load_rule), upload.suffixes.map(load_rule))
}

fn load_rule(rule: protocol.Rule) -> Rule fails Refusal {
  Rule {
    flag: rule.flag,
    strip: rule.strip.char_list(),
    add: rule.add.char_list(),
    condition: condition.parse(rule.condition) else fail Refusal {
      code: :bad_request,
      message: "the brackets in the condition {rule.condition} don't pair up",
    },
    combines: rule.combines,
  }
}
