// Reads the length of a step as someone typed it.
import unicode
import ./recipe { Minutes }

// Its digits may be of any script, and it may have a comma after the thousands.
pub fn read_minutes(typed: Str) -> Minutes? {
  written = unicode.trim(typed).char_list().map(ascii_digit).join("")
  number = try written.replace(",", "").to_int()
  if written.has(',') and written.trim_prefix("+") != number.with_commas() { return none }
  Minutes.of(number)
}

fn ascii_digit(char: Char) -> Text {
  if unicode.digit_value(char) is some(digit) { "{digit}" } else { "{char}" }
}

expect read_minutes(each("45", " 45 ", "+45", "045", "٤٥", "４５")) == 45
expect read_minutes("1") == 1 and read_minutes(each("1440", "1,440")) == 1440

expect read_minutes(
  each("", "0", "-5", "1441", "7.5", "7,5", "0,045", "1e2", "abc", "9".repeat(20))
) is none
