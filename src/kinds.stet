// The kinds of livestock, each of which is a heading of the interviews and the name of a total.

pub type Kinds { pub readonly names: List<Text> }
  claim @names.all_distinct(name => name)
  claim not @names.has("households")

pub data BadKind { problem: Text }

pub fn Kinds.new(names: [Text]) -> Kinds {
  claim if succeeds { result.names == names }

  for at, name in names {
    // The first total is called households.
    if name == "households" {
      fail BadKind { problem: "{name} can't be a kind of livestock" }
    }

    if names[..at].has(name) { fail BadKind { problem: "{name} is given twice" } }
  }

  Kinds { names }
}
