test is_same_name {
  "Pump", " pUMP\u{a0}"         => true
  "Rührkessel", "RÜHRKESSEL"    => true
  "Séchoir", "Se\u{301}choir"   => true
  "Séchoir", "Sechoir"          => false
  "Glycol pump", "Glycol  pump" => false
  "Pump", "Pump 2"              => false
}

fn opened(names: [Text]) -> List<Text> {
  told_apart(names.map(name => Row { name })).map(row => Text(row.name))
}

test "each later row gets the lowest number that no other row has, above it or below" {
  expect opened(["Pump", "pump", " PUMP "]) == ["Pump", "pump 2", "PUMP 3"]
  expect opened(["Pump", "Pump", "pump 2", "Pump 4", "Pump"])
    == ["Pump", "Pump 3", "pump 2", "Pump 4", "Pump 5"]
  expect opened(["Pump", "Pump 2", "Pump 2", "Kiln", "Kiln"])
    == ["Pump", "Pump 2", "Pump 2 2", "Kiln", "Kiln 2"]
}

test "a name is cut short just where its number wouldn't fit" {
  for size in [22, 23, 24] {
    name = "ü".repeat(size)
    expect opened([name, name]) == [name, "{"ü".repeat(22)} 2"]
  }

  // These are the same once they're cut, and the cut comes after a space.
  (one, other) = ("Second polycondensers A1", "Second polycondensers B1")
  expect opened([one, other, one, other])
    == [one, other, "Second polycondensers 2", "Second polycondensers 3"]
}

// Once it's cut, the first name is itself the one with a 2, so the last row needs a 9.
test "a number is found when every other row rules one out" {
  names = List.filled_by(8, at => "{"x".repeat(22)} {at + 2}")
  expect opened(names[..7] + [names[0]]) == names
  expect opened(List.filled(8, names[0])) == names
}

const spellings: List<Text> = ["a", "A", " a", "a 2", "A 3", "a 2 2", "b", "b 2"]

type Spelling = Int where 0 <= it < 8

test "any rows are numbered as a plain model does it" (picks: [Spelling; 8]) {
  names = picks.map(pick => Text(spellings[pick]))
  var keys = names.map(name => name.trim().lower_ascii()), expected = copy names
  for at, name in names {
    if keys.find(keys[at]) == at { continue }
    var number = 2
    while keys.has("{keys[at]} {number}") { number += 1 }
    expected[at] = "{name.trim()} {number}"
    keys[at] = expected[at].lower_ascii()
  }

  expect opened(names) == expected
}
