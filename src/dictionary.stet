// The words that an editor has uploaded.

pub type Dictionary { stems: Set<List<Char>> }

pub fn Dictionary.new(stems: [List<Char>]) -> Dictionary { Dictionary { stems: Set.of(stems) } }
