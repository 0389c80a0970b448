// A rhythm that someone has typed, and whether it can run.
import ./pattern { Pattern }
import ./schedule { Gap, Refusal, Rhythm, Schedule, is_real, is_safe }

pub const max_typed_gaps = 16

pub type Attempt = safe(Schedule) | clashing(rhythm: Rhythm, refusal: Refusal) | unreadable

// Gaps are separated by commas or spaces.
pub fn attempt(pattern: Pattern, typed: Str) -> Attempt {
  claim if result is :safe(schedule) { schedule.pattern == pattern }
  claim if read_rhythm(typed) returns gaps {
    match result {
      :safe(schedule) => gaps == schedule.rhythm
      :clashing(rhythm, refusal) =>
        gaps == rhythm and not is_safe(pattern, rhythm) and is_real(pattern, rhythm, refusal)
      :unreadable => gaps is none
    }
  }

  rhythm = read_rhythm(typed) else return :unreadable
  :safe(Schedule(pattern, rhythm) catch refusal { return :clashing(rhythm, refusal) })
}

fn read_rhythm(typed: Str) -> Rhythm? {
  var gaps = List<Gap>()
  for word in typed.replace(",", " ").words() { gaps.push(try Gap.of(try word.to_int())) }
  if gaps.size > max_typed_gaps { none } else { Rhythm.of(gaps) }
}

expect read_rhythm(" 2,3  5, ") == [2, 3, 5]

expect read_rhythm(each("", " , ", "2, 0", "-3", "2.5", "49", "two", "99999999999999999999"))
  is none

expect read_rhythm("1 ".repeat(16)) is not none and read_rhythm("1 ".repeat(17)) is none
