// Entering what the battery's display says.
import calls
import notices
import widgets/dialog
import widgets/toasts
import ../../share/battery { BatteryMinutes, Reading }
import ../../share/receipts { Answer, Receipt }
import ../../src/board
import ../../src/power
import ./clock
import ./failure_question
import ./second_press { time_from_result }
import ./timing { Stamp }
import ./wording

type MinutesAgo = Int where 0 <= it <= 720, "Enter a whole number of minutes, from 0 to 720."

// A reading is timed from when it was typed, since it may take minutes to get through. These
// outlast the form, so that leaving the screen doesn't part a number from its time.
var typed_minutes = ""
var typed_ago = ""
var minutes_typed_at: Stamp? = none
var ago_typed_at: Stamp? = none

// "Minutes since" means the same on site and in the city, which a time of day wouldn't.
pub view ReadingForm(outage_id: Text? = none, followed: Reading? = none) {
  <form class="reading-form" data-never-store="" on.submit={send(outage_id, followed, form)}>
    <div>
      <label>
        "Minutes on the display"
        <input
          name="minutes"
          inputmode="numeric"
          autocomplete="off"
          required
          value={edit @typed_minutes}
          on.input={@minutes_typed_at = clock.stamp()}
        />
      </label>
    </div>
    <div>
      <label>
        "Minutes since it was read"
        <input
          name="ago"
          inputmode="numeric"
          autocomplete="off"
          placeholder="0"
          value={edit @typed_ago}
          on.input={@ago_typed_at = clock.stamp()}
        />
      </label>
    </div>
    <button class="primary">
      if outage_id is none { "Start the countdown" } else { "Send reading" }
    </button>
    <small class="muted">
      if time_as_typed() is some(read_at) {
        "This counts from {wording.time_of_day(read_at)}."
      } else {
        "The countdown runs from when the display was read."
      }
    </small>
  </form>
}

// ## When it was read

// An age was true when it was typed, so correcting the number later doesn't make it any fresher.
fn counted_from(minutes_ago: MinutesAgo) -> Stamp? {
  if minutes_ago == 0 { @minutes_typed_at } else { @ago_typed_at }
}

// A number that's changed later than this may be a fresh reading, and not a mended typo.
const age_holds_for = 2m

fn time_of_reading(minutes_ago: MinutesAgo) -> Moment {
  (some(number), some(start)) = (@minutes_typed_at, counted_from(minutes_ago)) else fail untimed()
  await clock.confirm([number, start])
  if number.look > start.look {
    changed_at = clock.time_of(number) else fail untimed()
    if clock.time_of(start).map(age_at => changed_at - age_at > age_holds_for) else true {
      fail calls.invalid("Check how long ago this was read.", field: "ago")
    }
  }

  (clock.time_of(start) else fail untimed()) - 1m * minutes_ago
}

fn untimed() -> calls.CallError {
  calls.invalid(
    "This device can't tell when that was typed. Read the display again, and type it afresh.",
    field: "minutes",
  )
}

// None until the fields say enough to tell.
fn time_as_typed() -> Moment? {
  if @typed_minutes.is_blank() { return none }
  ago = try MinutesAgo.of(if @typed_ago.is_blank() { 0 } else { try @typed_ago.trim().to_int() })
  clock.likely_time_of(try counted_from(ago)).map(typed_at => typed_at - 1m * ago)
}

// ## Sending it

// Sending is never held up, so that a refused reading can be sent again at once. But it may put a
// question's "yes" or a server's button on the same spot, so `second_press` is told of each wait.
action send(outage_id: Text?, shown: Reading?, minutes: BatteryMinutes, ago: MinutesAgo?) {
  skip if running

  clear_old_advice()
  read_at = await time_from_result(() => await time_of_reading(ago else 0))
  entered = Reading { minutes, read_at }
  if not await is_meant(entered, shown) { return }
  receipt = await save(outage_id, entered) else return
  (@typed_minutes, @typed_ago) = ("", "")
  announce(receipt)
}

// The outage's form goes as its refusal arrives. That's then shown as a notice, which the next form
// doesn't clear by itself.
fn clear_old_advice() {
  for notice in notices.all {
    if notice.code == battery.power_back_code { notice.choose(:dismiss) }
  }
}

// Asks the person if the number looks like a slip of the thumb.
fn is_meant(entered: Reading, shown: Reading?) -> Bool {
  last = await time_from_result(() => await to_check_against(entered, shown)) else return true
  if not is_surprising(entered, last) { return true }
  expected = wording.minutes(last.time_left(entered.read_at))
  await dialog.confirm(
    "Does the display really say {entered.minutes} minutes?",
    detail: "Going by the last reading, it would say about {expected}.",
    accept: "Yes, send it",
  )
}

// A battery does last longer as servers stop. But 450 in place of 45 would hide all that's late.
fn is_surprising(entered: Reading, followed: Reading) -> Bool {
  entered.replaces(followed)
    and 1m * entered.minutes > followed.time_left(entered.read_at) * 2 + 10m
}

// The reading to check a new one against. That's none if the server is going to ask about it, since
// its question gives both numbers. The screen may be too far behind to tell.
fn to_check_against(entered: Reading, shown: Reading?) -> Reading? {
  if not entered.is_long_after(try shown) { return shown }
  latest = await Server.board.current() catch _ { return shown }
  last = try latest.outage?.reading
  if entered.is_long_after(last) { none } else { last }
}

// Returns none if the server asks whether it's a new power failure, and the person dismisses that.
fn save(outage_id: Text?, entered: Reading) -> Receipt? {
  var receipt = await enter(outage_id, entered, none)
  while copy receipt is :unsaved(question) {
    choice = try await failure_question.ask(question)
    receipt = await enter(outage_id, question.entered, Answer { last: question.last, choice })
  }

  receipt
}

fn enter(outage_id: Text?, reading: Reading, answer: Answer?) -> Receipt {
  await time_from_result(
    () => await Server.power.enter_reading(outage_id, reading.minutes, reading.read_at, answer)
  )
}

fn announce(receipt: Receipt) {
  joined = if receipt is :joined(_) {
    "Your reading joined the outage that's going on. "
  } else {
    ""
  }

  if receipt.is_followed() {
    toasts.show("{joined}The countdown now follows your reading.", kind: :success)
  } else {
    toasts.show("{joined}Logged, but there's a newer reading, which still stands.", kind: :warning)
  }
}
