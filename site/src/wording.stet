// How times are written on the page.
import locale

pub fn minutes(length: Duration) -> Text { "{length / 1m} min" }

// As in "07:05". It doesn't switch to hours, since the battery's display doesn't.
pub fn countdown(length: Duration) -> Text {
  seconds = length.abs().seconds()
  "{(seconds / 60).zero_pad(2)}:{(seconds % 60).zero_pad(2)}"
}

// As in "7m 05s", which can't be mistaken for the time of day beside it.
pub fn exact(length: Duration) -> Text {
  seconds = length.abs().seconds()
  "{seconds / 60}m {(seconds % 60).zero_pad(2)}s"
}

// The 24-hour time in the reader's own zone, rounded down so that a deadline is never overstated.
pub fn time_of_day(at: Moment) -> Text {
  minute = (at + (locale.utc_offset(at) else 0s)).seconds().floor_div(60).floor_mod(24 * 60)
  "{(minute / 60).zero_pad(2)}:{(minute % 60).zero_pad(2)}"
}

pub fn date_and_time(at: Moment) -> Text { "{locale.moment_date(at)} at {time_of_day(at)}" }

expect countdown(425.9s) == "07:05" and countdown(-65s) == "01:05" and countdown(2h) == "120:00"
expect exact(425.9s) == "7m 05s" and exact(-9s) == "0m 09s"
