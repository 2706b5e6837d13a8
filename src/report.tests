// Every name of up to three of these characters, without spaces at its ends.
fn awkward_names() -> List<Text> {
  pieces = ["", "a", ";", " ", "\"", "-"]
  var names = Set<Text>()
  for a in pieces {
    for b in pieces {
      for c in pieces { names.add("{a}{b}{c}".trim()) }
    }
  }

  names.keys().filter(name => name != "")
}

test "two different lists of names are never printed alike" {
  names = awkward_names()
  var lists: List<List<Text>> = [[]]
  for first in names {
    lists.push([first])
    for second in names {
      lists.push([first, second])
      if first.size + second.size <= 3 { lists.append(names.map(third => [first, second, third])) }
    }
  }

  var by_text = Map<Text, List<Text>>()
  for list in lists {
    expect by_text.get_or_insert(listed(list.map(name => name[..])), list) == list
  }
}

test "ordinary names are printed as they're written" {
  expect listed(["Mary-Jo", "Robert \"Bob\" Lee", "O'Neil, Pat"])
    == "Mary-Jo; Robert \"Bob\" Lee; O'Neil, Pat"
}
