// Dictionaries for the tests to share.
import json
import ./dictionary { Dictionary }
import ./protocol { Upload }
import ./upload

pub const english_json = """
  "stems": [
    \{"word": "a"}, \{"word": "the"}, \{"word": "on"}, \{"word": "ten"}, \{"word": "don’t"},
    \{"word": "cat", "flags": "S"}, \{"word": "mat", "flags": "S"}, \{"word": "sat"},
    \{"word": "try", "flags": "SDR"}, \{"word": "play", "flags": "SDR"},
    \{"word": "lock", "flags": "SDU"}, \{"word": "bake", "flags": "D"},
    \{"word": "tie", "flags": "S"}, \{"word": "tie", "flags": "R"},
    \{"word": "address"}, \{"word": "dress"}, \{"word": "café", "flags": "S"}, \{"word": "Paris"}
  ],
  "prefixes": [\{"flag": "R", "add": "re"}, \{"flag": "U", "add": "un", "combines": false}],
  "suffixes": [
    \{"flag": "S", "add": "s", "condition": "[^y]"},
    \{"flag": "S", "add": "s", "condition": "[aeiou]y"},
    \{"flag": "S", "strip": "y", "add": "ies", "condition": "[^aeiou]y"},
    \{"flag": "D", "add": "d", "condition": "e"},
    \{"flag": "D", "add": "ed", "condition": "[^ey]"},
    \{"flag": "D", "add": "ed", "condition": "[aeiou]y"},
    \{"flag": "D", "strip": "y", "add": "ied", "condition": "[^aeiou]y"}
  ]
  """

pub fn english_upload() -> Upload {
  json.decode<Upload>("\{{english_json}}") catch e { panic("{e}") }
}

pub fn english() -> Frozen<Dictionary> {
  Frozen.of(upload.load(english_upload())) catch e { panic("{e.message}") }
}
