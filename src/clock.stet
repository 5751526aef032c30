// The pretend clock counts milliseconds in an Int, so it has an end. This deals with the times
// that lie beyond it.
import ./spans { Millis }

// How long the clock runs, as the user is told.
pub const lifetime = "292 million years"

// Something would happen after the clock's end.
pub data Overflow {}

// A moment or a delay, in milliseconds. Unlike a Millis, it may reach past the clock's end, since
// what's due then may be canceled, or come to nothing.
pub type Time = i128

// All delays that don't fit on the clock end after it does, so this one can stand for them.
pub const overlong: Time = Time(Int.max_value()) + 1

// Returns the time for something that really happens, which has to be on the clock.
pub fn reading(moment: Time) -> Millis { Millis.of(moment) else fail Overflow {} }

pub fn delay_text(delay: Time) -> Text {
  if Millis.of(delay) is some(span) { spans.text(span) } else { "over {lifetime}" }
}

test "the clock's lifetime is what the user is told, in whole millions of years" {
  year = 365 * 86_400_000 + 86_400_000 / 4
  expect lifetime == "{Int.max_value() / year / 1_000_000} million years"
}

test "the longest delay that fits is given exactly, and the next is only said to be longer" {
  expect delay_text(overlong - 1) == "106751991167d7h12m55s807ms"
  expect delay_text(overlong) == "over 292 million years"
}
