// As in state.tests, these break each rule on purpose.
import ./outage_rows { Outage }
import ./state { claim_by, event_by, noon, refusal_from, sample_state }
import ../share/restart_order

// Ed entered all but "flo's". The countdown follows "ed's", and "flo's" is from the same instant.
fn sample() -> State {
  var db = sample_state(5m)
  db.log.put(("now", "ed's"), event_by("ed", :reading(at_five_to(40))))
  db.log.put(("now", "flo's"), event_by("flo", :outdated_reading(at_five_to(45))))
  db.log.put(("now", "older"), event_by("ed", :reading(older)))
  db.log.put(("past", "older"), event_by("ed", :reading(older)))
  db
}

const older = Reading { minutes: 50, read_at: noon - 1h }

fn at_five_to(minutes: Int) -> Reading { Reading { minutes, read_at: noon - 5m } }

fn log_correction(edit db: State, user_id: Str, id: Str, was: Reading, minutes: Int) {
  db.log.put(("now", "new"), event_by(user_id, :correction(id, was, minutes)))
}

fn correct(edit db: State, user_id: Str, id: Str, minutes: Int) {
  log_correction(edit db, user_id, id, reading_in(db, ("now", id)) else never, minutes)
  db.corrections.put(("now", id), minutes)
}

fn refusal(make_edit: fn(edit State)) -> Text? {
  refusal_from(sample(), "meg", :manager, make_edit)
}

test "only the person who entered a reading, or a manager, can correct it" {
  rule = "only the person who entered a reading, or a manager, can correct it"
  (user_id, role, is_allowed) = each(
    ("ed", Role.electrician, true),
    ("meg", Role.manager, true),
    ("ed", Role.observer, false),
    ("flo", Role.electrician, false),
    ("ann", Role.administrator, false),
  )
  expect refusal_from(sample(), user_id, role, it => correct(edit it, user_id, "older", 5))
    == if is_allowed { none } else { some(rule) }
}

test "every correction is in the log, with both numbers" {
  rule = "every correction is in the log, with both numbers"
  for key in [("now", "older"), ("now", "1"), ("past", "older")] {
    expect refusal(it => it.corrections.put(key, 5)) == rule
  }

  expect refusal(it => log_correction(edit it, "meg", "older", older, 5)) == rule
  expect refusal(it => correct(edit it, "meg", "older", 50)) == rule
  for (id, was, minutes) in [
    ("older", older, 6),
    ("older", Reading { ..older, minutes: 49 }, 5),
    ("older", Reading { ..older, read_at: noon }, 5),
    ("ed's", older, 5),
  ] {
    expect refusal(it => {
      it.corrections.put(("now", "older"), 5)
      log_correction(edit it, "meg", id, was, minutes)
    }) == rule
  }

  var corrected = sample()
  corrected.corrections.put(("now", "older"), 5)
  expect refusal_from(corrected, "meg", :manager, it => it.corrections.remove(("now", "older")))
    == rule
}

test "a correction changes no claim, and no report on a server" {
  rule = "a correction changes no claim, and no report on a server"
  change = each(0..4)
  expect refusal(it => {
    correct(edit it, "meg", "older", 5)
    match change {
      0 => it.claims.remove("files")
      1 => it.claims.put("mail", claim_by("meg", "mail"))
      2 => it.listed.put("mail", restart_order.Listing { condition: :unsure })
      else => { it.outage = none }
    }
  }) == rule
}

// Meg corrects a reading, and leaves the countdown following `followed`.
fn refusal_of_move(id: Str, minutes: Int, followed: Reading, reader_id: Str) -> Text? {
  refusal(it => {
    correct(edit it, "meg", id, minutes)
    it.outage = Outage { ..it.outage else never, reading: followed, reader_id }
  })
}

test "a corrected countdown keeps its time, and follows the lowest reading from then" {
  rule = "a corrected countdown keeps its time, and follows the lowest reading from then"
  expect refusal_of_move("ed's", 42, at_five_to(42), "ed") is none
  expect refusal_of_move("ed's", 50, at_five_to(45), "flo") is none
  expect refusal_of_move("flo's", 30, at_five_to(30), "flo") is none

  expect refusal_of_move("ed's", 42, at_five_to(40), "ed") == rule
  expect refusal_of_move("ed's", 42, at_five_to(41), "ed") == rule
  expect refusal_of_move("ed's", 42, at_five_to(42), "meg") == rule
  expect refusal_of_move("ed's", 42, older, "ed") == rule
  expect refusal_of_move("ed's", 50, at_five_to(50), "ed") == rule
  expect refusal_of_move("flo's", 30, at_five_to(40), "ed") == rule
}

test "correcting an older reading is no excuse for moving the countdown" {
  expect refusal_of_move("older", 5, Reading { ..older, minutes: 5 }, "ed")
    == "the countdown follows the newest reading"
  expect refusal_of_move("older", 5, at_five_to(5), "ed")
    == "the countdown only follows a reading that's in the log"
}
