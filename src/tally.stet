// A set of spellings that counts how many times each was added, so it stays until all are removed.

pub type Tally { counts: Map<List<Char>, Int> = Map() }
  claim every _, count in @counts { count > 0 }

pub Tally is Equal

pub spec fn Tally.count(self, spelling: [Char]) -> Int { @counts.get(spelling) else 0 }

pub fn Tally.new() -> Tally { Tally {} }

pub fn Tally.has(self, spelling: [Char]) -> Bool {
  claim result == (@count(spelling) > 0)

  @counts.has(spelling)
}

pub fn Tally.add(edit self, spellings: Set<List<Char>>) {
  claim every other: List<Char> {
    @count(other) == (old self).count(other) + Int(spellings.has(other))
  }

  for spelling in spellings {
    invariant every other: List<Char> {
      @count(other) == (old self).count(other) + Int(spellings.has(other) and not _rest.has(other))
    }

    @counts.get_or_insert(spelling, 0) += 1
  }
}

pub fn Tally.remove(edit self, spellings: Set<List<Char>>) {
  claim every other: List<Char> {
    @count(other) == (old self).count(other) - Int(spellings.has(other))
  }

  for spelling in spellings {
    invariant every other: List<Char> {
      @count(other) == (old self).count(other) - Int(spellings.has(other) and not _rest.has(other))
    }

    @counts[spelling] -= 1
    if @counts[spelling] == 0 { @counts.swap_remove(spelling) }
  }
}
