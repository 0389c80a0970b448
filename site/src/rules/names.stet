// Keeps the units' names apart, since two rows with one name could both be booked at once.
import unicode
import ./recipe { Name, Unit, max_name_size }

// Capitals and spaces at the ends don't count.
pub fn is_same_name(one: Str, other: Str) -> Bool {
  unicode.name_key(one) == unicode.name_key(other)
}

pub fn is_taken(units: [Unit], name: Str) -> Bool {
  claim result == any unit in units { is_same_name(unit.name, name) }

  units.any(unit => is_same_name(unit.name, name))
}

// Of rows that share a name, the first keeps it, and each later one gets a number.
pub fn told_apart(units: [Unit]) -> List<Unit> {
  claim result.size == units.size
  claim every at, row in result {
    row.steps == units[at].steps and row.count == units[at].count
  }

  claim every at, row in result { row.name == units[at].name or is_repeat(units, at) }
  claim every at in 0..result.size { not is_repeat(result, at) }

  var named = List<Unit>()
  for at, unit in units {
    invariant named.size == at
    invariant every done, row in named { row.name == units[done].name or is_repeat(units, done) }
    invariant every done in 0..at { not is_repeat(named, done) }
    invariant every done, row in named {
      row.name == units[done].name
        or every other in units { not is_same_name(other.name, row.name) }
    }

    name = if is_taken(named, unit.name) { free_name(unit.name, named, units) } else { unit.name }
    named.push(Unit { ..unit, name })
  }

  named
}

// Whether an earlier row has this one's name.
spec fn is_repeat(units: [Unit], at: Int) -> Bool {
  any earlier in 0..at {
    at < units.size and is_same_name(units[earlier].name, units[at].name)
  }
}

fn free_name(name: Name, named: [Unit], units: [Unit]) -> Name {
  var number = 2
  loop {
    candidate = numbered(name, number)
    if not is_taken(named, candidate) and not is_taken(units, candidate) { return candidate }
    number += 1
  }
}

fn numbered(name: Name, number: Int) -> Name {
  ending = " {number}"
  stem = unicode.trim(name).first_chars(max_name_size - ending.size)
  "{unicode.trim(stem)}{ending}"
}
