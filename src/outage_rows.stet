// What's saved about an outage, and the restart that follows it.
import json { Json }
import ../share/battery { BatteryMinutes, Reading }
import ../share/progress { Claim }

// The outage that's going on. `reading` is the one that the countdown follows.
pub data Outage { id: Text, started_at: Moment, reading: Reading, reader_id: Text }

pub data PastOutage {
  started_at: Moment,
  ended_at: Moment?,  // none if a new power failure closed it, since nobody knows when it ended
  last_reading: Reading,
  outcomes: List<Outcome>,
}

// A machine and its claim, as they were when the outage was ended or closed.
pub data Outcome { name: Text, minutes: Int, held: Claim?, is_still_off: Bool = false }

// The restart list that's open. `opened_at` is when the power was reported back.
pub data Restart { outage_id: Text, opened_at: Moment }

// A line in the log of an outage, or of its restart.
pub data Event { at: Moment, user_id: Text, what: Happening }

pub type Happening =
  | reading(Reading)
  | outdated_reading(Reading)  // A newer one had already been entered.
  | correction(reading_id: Text, was: Reading, minutes: BatteryMinutes)
  | machine(step: Step, name: Text)
  | margin_set(minutes: Int)
  | power_back
  | new_failure(read_at: Moment)  // This closed the outage, and the next one began then.
  | list_opened(servers: Int)
  | list_interrupted  // A reading started another outage.
  | all_back_up
  | all_running  // A manager said so.

pub type Step =
  | added
  | edited
  | removed
  | claimed
  | released
  | started
  | started_out_of_turn
  | stopped
  | stopped_out_of_turn
  | undone
  | back_up
  | back_up_out_of_turn
  | running  // It had been taken for still off.

pub Happening is Json
pub Step is Json
