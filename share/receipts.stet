// What the server replies to a reading, and what the page answers if that's a question.
import ./battery { Reading }

// Is `entered` of a new power failure? `last` is the reading that the countdown follows.
pub data Question { entered: Reading, last: Reading }

pub type Choice = new_failure | same_outage

// `last` is the reading that the question named.
pub data Answer { last: Reading, choice: Choice }

// What became of a reading.
pub type Receipt =
  | followed
  | outdated                   // It's logged, but the countdown follows a newer one.
  | joined(is_followed: Bool)  // Its answer was set aside, since the countdown had moved on.
  | unsaved(Question)

pub fn Receipt.is_followed(self) -> Bool { self is :followed | :joined(true) }
