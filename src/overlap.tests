import ./samples

// Whether a word gets past the test, when it's cut into three pieces at these places.
fn passes(typo: Typo, word: [Char], first: Size, second: Size) -> Bool {
  start = typo.extend(typo.overlap(word[..first]) else return false, word[first..second])
  end = typo.reversed().overlap(word[second..].reversed())
  typo.overlap(word[first..second]) is not none
    and typo.may_be_near(start else return false, end else return false)
}

test "no near word is ruled out, wherever it's cut" {
  all = samples.short_words("abc", 5)
  for written in all {
    typo = Typo(written)
    for word in all.filter(word => similarity.edits_between(word, written, 2) is not none) {
      for second in 0..=word.size {
        for first in 0..=second { expect passes(typo, word, first, second) }
      }
    }
  }
}

test "a word is ruled out by its letters, their order or its length" {
  word = each("axcxex", "edcba", "abc", "abcdefabc").char_list()
  expect not passes(Typo("abcdef".char_list()), word, 1, 2)
}
