// The kinds of livestock, each of which is a heading of the interviews and the name of a total.
import ./sheet { as_heading }

pub type Kinds { pub readonly names: List<Text> }
  claim @names.all_distinct(name => name)
  claim not @names.has("households")

pub data BadKind { problem: Text }

pub fn Kinds.new(names: [Text]) -> Kinds {
  claim succeeds
    == (names.all_distinct(name => name) and every name in names {
      not name.is_empty() and name != "household" and name != "site" and name != "households"
    })

  claim if succeeds { result.names == names }

  for at, name in names {
    if name.is_empty() { fail BadKind { problem: "a name is blank" } }

    // Two of these say who was interviewed where, and the first total is called households.
    if name == "household" or name == "site" or name == "households" {
      fail BadKind { problem: "{name} can't be a kind of livestock" }
    }

    if names[..at].has(name) { fail BadKind { problem: "{name} is given twice" } }
  }

  Kinds { names }
}

// Reads a list such as "goats,sheep".
pub fn Kinds.parse(list: Str) -> Kinds { Kinds(list.split(',').map(name => as_heading(name))) }
