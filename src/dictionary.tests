import ./samples { english }

fn is_english(word: Str) -> Bool { english().has(word.char_list()) }

test "listed words and their forms are accepted" {
  expect is_english(each("cat", "cats", "tries", "plays", "baked", "unlock", "retried", "cafés"))
}

test "a stem has to allow the rule" {
  expect not is_english(each("thes", "recat", "bakes", "untry", "s", "re", ""))
}

test "a stem has to meet the rule's condition" {
  expect not is_english(each("trys", "plaies", "bakeed", "lockd"))
}

test "a word has one prefix and one suffix at most, and both have to combine" {
  expect not is_english(each("catss", "rereplay", "unlocked"))
}

test "two stems with one spelling don't pool their flags" {
  expect is_english("ties") and is_english("retie") and not is_english("reties")
}
