// Keeps the units' names apart, since two rows with one name could both be booked at once.
import unicode
import ./recipe { Unit }

// Capitals and spaces at the ends don't count.
pub fn is_same_name(one: Str, other: Str) -> Bool {
  unicode.name_key(one) == unicode.name_key(other)
}

pub fn is_taken(units: [Unit], name: Str) -> Bool {
  units.any(unit => is_same_name(unit.name, name))
}
