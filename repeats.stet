// Drops the repeats from a list of names.

// `Set.of`, written out for importers (CONTRIBUTING.md).
pub fn distinct(names: [Text]) -> Set<Text> {
  claim result.keys() == without_repeats(names)
  claim every name: Text { result.keys().has(name) == names.has(name) }

  var kept = Set<Text>()
  for at, name in names {
    // These make the proof quick.
    invariant kept.keys() == without_repeats(names[..at])
      and every each: Text { kept.has(each) == names[..at].has(each) }

    kept.add(name)
  }

  kept
}

// Each of these names once, in the place where it first appears.
pub spec fn without_repeats(names: [Text]) -> [Text] {
  last = names.last() else return []
  earlier = names[..names.size - 1]
  if earlier.has(last) { without_repeats(earlier) } else { without_repeats(earlier) + [last] }
}
