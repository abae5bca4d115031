// Returns how often each name occurs.
pub fn count_each(names: [Text]) -> Map<Text, Size> {
  claim every name: Text {
    (result.get(name) else 0) == names.count(each => each == name)
  }

  var counts = Map<Text, Size>()
  for at, name in names {
    invariant every other: Text {
      (counts.get(other) else 0) == names[..at].count(each => each == other)
    }

    counts.get_or_insert(name, 0) += 1
  }

  counts
}
