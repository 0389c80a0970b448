// Keeps the rows' names apart, since two rows with one name could both be booked at once.
import unicode
import ./recipe { Name, Row, max_name_size }

// Capitals and spaces at the ends don't count.
pub fn is_same_name(one: Str, other: Str) -> Bool {
  unicode.name_key(one) == unicode.name_key(other)
}

pub fn is_taken(rows: [Row], name: Str) -> Bool {
  claim result == any row in rows { is_same_name(row.name, name) }

  rows.any(row => is_same_name(row.name, name))
}

// Of rows that share a name, the first keeps it, and each later one gets a number.
pub fn told_apart(rows: [Row]) -> List<Row> {
  claim result.size == rows.size
  claim every at, row in result { row.steps == rows[at].steps and row.count == rows[at].count }

  claim every at, row in result { row.name == rows[at].name or is_repeat(rows, at) }
  claim every at in 0..result.size { not is_repeat(result, at) }

  var named = List<Row>()
  for at, row in rows {
    invariant named.size == at
    invariant every done, row in named { row.name == rows[done].name or is_repeat(rows, done) }
    invariant every done in 0..at { not is_repeat(named, done) }
    invariant every done, row in named {
      row.name == rows[done].name or every other in rows { not is_same_name(other.name, row.name) }
    }

    name = if is_taken(named, row.name) { free_name(row.name, named, rows) } else { row.name }
    named.push(Row { ..row, name })
  }

  named
}

// Whether an earlier row has this one's name.
spec fn is_repeat(rows: [Row], at: Int) -> Bool {
  any earlier in 0..at {
    at < rows.size and is_same_name(rows[earlier].name, rows[at].name)
  }
}

fn free_name(name: Name, named: [Row], rows: [Row]) -> Name {
  var number = 2
  loop {
    candidate = numbered(name, number)
    if not is_taken(named, candidate) and not is_taken(rows, candidate) { return candidate }
    number += 1
  }
}

fn numbered(name: Name, number: Int) -> Name {
  ending = " {number}"
  stem = unicode.trim(name).first_chars(max_name_size - ending.size)
  "{unicode.trim(stem)}{ending}"
}
