// The dictionaries that the scripts upload, each as the fields of its request.

pub const cats = `"stems":[{"word":"cat","flags":"A"}],"suffixes":[{"flag":"A","add":"s"}]`
pub const the_and_cat = `"stems":[{"word":"the"},{"word":"cat"}]`

// Each list is one that `stems` or `rules` has made.
pub fn dictionary(stem_list: Str, prefixes: Str = "", suffixes: Str = "") -> Text {
  "\"stems\":[{stem_list}],\"prefixes\":[{prefixes}],\"suffixes\":[{suffixes}]"
}

// Unless they're given other flags, all these stems allow all these rules.
pub fn stems(count: Size, flags: Str = "A", word: fn(Size) -> Text) -> Text {
  rest = unless_empty("flags", flags)
  List.filled_by(count, n => "\{\"word\":\"{word(n)}\"{rest}}").join(",")
}

pub fn rules(count: Size, flag: Str = "A", condition: Str = "", add: fn(Size) -> Text) -> Text {
  rest = unless_empty("condition", condition)
  List.filled_by(count, n => "\{\"flag\":\"{flag}\",\"add\":\"{add(n)}\"{rest}}").join(",")
}

// Leaving a field out lets more fit on a line.
fn unless_empty(name: Str, value: Str) -> Text {
  if value.is_empty() { "" } else { ",\"{name}\":\"{value}\"" }
}

// Its rules add nothing and no stem allows them, so a lookup that fails tries every pair of them.
pub fn slow_dictionary(rule_count: Size, stem_list: Str = "") -> Text {
  all = rules(rule_count, flag: "X", _ => "")
  dictionary(stem_list, prefixes: all, suffixes: all)
}

// Its one stem has a form for each pair of rules, and they're all within two edits of "a". Each
// rule adds one letter, from `first_code` on.
pub fn prolific_dictionary(rule_count: Size, first_code: Int) -> Text {
  all = rules(rule_count, n => "{Char.of(u32(first_code + n)) else panic("it's a character")}")
  dictionary(stems(1, _ => "a"), prefixes: all, suffixes: all)
}
