// What time the form gives a reading when the device sleeps, or its clock is wrong or is changed.
// These need a fake server. The form's other tests are scenes, in src/reading_form.tests.
import test_tabs { BrowserTab, css, open_tab, wait }
import ../../src/helpers/scenes { at }
import ../../src/helpers/tabs { age_field, minutes_field }
import ./device_clock { DeviceDate }
import ./fake_server {
  FakeServer, WrongDate, pass, pass_until, set_clock, sleep_for, true_now, was_sent_once_as,
}

with test_tabs, Server = FakeServer {}

test "a reading keeps its time if a slow clock is put right just before or after it's typed"
    with DeviceDate = WrongDate {} {
  set_time_limit(2m)
  DeviceDate.ahead_by = -10m
  tab = open_tab("/")
  is_put_right_first = each(false, true)
  pass_until("09:04:55")
  tab.set_network(each(:ok, :offline))
  if is_put_right_first { DeviceDate.ahead_by = 0s }
  pass_until("09:05:00.500")
  tab.type(minutes_field, "12")
  pass_until("09:05:10")
  DeviceDate.ahead_by = 0s
  pass_until("09:05:30")
  tab.set_network(:ok)
  pass_until("09:06:10")
  tab.click("Send reading")
  expect was_sent_once_as(at("09:05:00.500"))
}

test "time that the device spends asleep still counts" with DeviceDate = WrongDate {} {
  set_time_limit(2m)
  tab = open_tab("/")
  pass_until("09:05:00")
  tab.type(minutes_field, "12")
  pass(10s)
  sleep_for(9m + 50s)
  tab.click("Send reading")
  expect was_sent_once_as(at("09:05:00"))
}

type Minutes = Int where 1 <= it <= 20

type Mishap =
  | waits_a_minute
  | sleeps(Minutes)
  | is_set(by: Minutes, is_forward: Bool)
  | is_set_while_asleep(length: Minutes, by: Minutes, is_forward: Bool)
  | loses_the_link
  | regains_the_link

type Mishaps = List<Mishap> where it.size <= 4

fn Mishap.is_sleep(self) -> Bool { self is :sleeps(_) | :is_set_while_asleep(_, _, _) }
fn Mishap.moves_the_date(self) -> Bool { @is_sleep() or self is :is_set(_, _) }

fn go_through(tab: BrowserTab, mishaps: [Mishap]) {
  for mishap in mishaps {
    pass(2s)
    match mishap {
      :waits_a_minute => pass(1m)
      :sleeps(length) => sleep_for(1m * length)
      :is_set(by, is_forward) => set_clock(by, is_forward)
      :is_set_while_asleep(length, by, is_forward) => {
        sleep_for(1m * length)
        set_clock(by, is_forward)
      }
      :loses_the_link => tab.set_network(:offline, optional: true)
      :regains_the_link => tab.set_network(:ok)
    }
  }
}

fn asks_for_a_fresh_reading(tab: BrowserTab) -> Bool {
  Server.sent.is_empty()
    and tab.has_text(css(".field-error"), "Read the display again")
    and not tab.has_text(css(".reading-form"), "This counts from")
}

test "a reading is sent with its true time or not at all, whatever the device's clock does" (
  before: Mishaps,
  after: Mishaps,
  has_age: Bool,
) with DeviceDate = WrongDate {} {
  set_time_limit(5m)
  tab = open_tab("/")
  go_through(tab, before)
  read_at = true_now() - (if has_age { 3m } else { 0m })
  tab.type(minutes_field, "9")
  if has_age { tab.type(age_field, "3") }
  go_through(tab, after)
  tab.set_network(:ok)
  tab.click("Send reading")
  if was_sent_once_as(read_at) { return }

  // The only excuse is a sleep that could have come on either side of the typing.
  expect Server.sent.is_empty()
  expect (before + after).any(it => it.is_sleep())
    and [before, after].all(side => side.any(it => it.moves_the_date()))
  expect asks_for_a_fresh_reading(tab)
  pass(1s)
  tab.type(minutes_field, "8")
  tab.type(age_field, "")
  tab.click("Send reading")
  expect was_sent_once_as(true_now())
}

test "a sleep that the clock hides doesn't misdate a reading" with DeviceDate = WrongDate {} {
  DeviceDate.ahead_by = 10m
  tab = open_tab("/")
  pass(5s)
  Server.ahead_by += 10m  // The clock is put right meanwhile, so its date doesn't jump.
  tab.type(minutes_field, "9")
  pass(1s)
  tab.click("Send reading")
  expect asks_for_a_fresh_reading(tab)
}

test "a reading that's typed on waking waits for the link, as any other does"
    with DeviceDate = WrongDate {} {
  tab = open_tab("/")
  tab.set_network(:offline)
  sleep_for(10m)
  read_at = true_now()
  tab.type(minutes_field, "9")
  tab.click("Send reading")
  pass(20s)
  tab.set_network(:ok)
  pass(5s)
  expect was_sent_once_as(read_at)
}

type Entry = types_a_number | types_an_age | types_a_zero | clears_the_age

// A few of these come to just under two minutes, or just over.
table Pause    | length: Duration {
  brief        | 1s
  short        | 50s
  long         | 65s
  asleep       | 65s
  clock_change | 1s
}

type Entries = List<(Pause, Entry)> where it.size <= 5

test "a number is never dated by an age from over two minutes before it" (entries: Entries)
    with DeviceDate = WrongDate {} {
  set_time_limit(5m)
  tab = open_tab("/")
  tab.type(minutes_field, "9")
  tab.type(age_field, "1")
  var number_at = true_now(), age_at: Moment? = true_now()
  for (pause, entry) in entries {
    if pause is :asleep { sleep_for(pause.length) } else { pass(pause.length) }
    if pause is :clock_change { set_clock(10, true) }
    match entry {
      :types_a_number => tab.type(minutes_field, "8")
      :types_an_age => tab.type(age_field, "1")
      :types_a_zero => tab.type(age_field, "0")
      :clears_the_age => {
        tab.type(age_field, "0")
        tab.type(age_field, "")
      }
    }

    if entry is :types_a_number {
      number_at = true_now()
    } else {
      age_at = if entry is :types_an_age { true_now() } else { none }
    }
  }

  tab.click("Send reading")
  if age_at is some(typed_at) and number_at - typed_at > 2m {
    expect Server.sent.is_empty()
    expect tab.texts(css(".field-error")) == ["Check how long ago this was read."]
  } else {
    expect was_sent_once_as(age_at.map(typed_at => typed_at - 1m) else number_at)
  }
}

// What someone may do between reading the display and getting that through.
type Delay =
  | waits
  | gives_its_age
  | corrects_a_digit
  | starts_an_age_and_deletes_it
  | reads_it_again(leaves_a_zero: Bool)
  | visits_another_screen

type Delays = List<Delay> where it.size <= 6

// The person types only what's true as they type it.
test "a reading is sent with the time when the display was read, whatever comes between" (
  delays: Delays,
) {
  set_time_limit(5m)
  Server.ahead_by = 30m + 500ms
  tab = open_tab("/")
  var read_at = true_now(), has_age = false
  tab.type(minutes_field, "9")
  for i, delay in delays {
    wait(4s)
    match delay {
      :waits => {}
      :gives_its_age => {
        // The field takes whole minutes, so this waits until one is exactly true.
        age = (true_now() - read_at) / 1m + 1
        wait(read_at + 1m * age - true_now())
        tab.type(age_field, "{age}")
        has_age = true
      }
      // With no age, a new number can only be taken for a new reading.
      :corrects_a_digit => if has_age { tab.type(minutes_field, "{i}") }
      :starts_an_age_and_deletes_it => if not has_age {
        tab.type(age_field, "1")
        tab.type(age_field, "")
      }
      :reads_it_again(leaves_a_zero) => {
        if has_age {
          tab.type(age_field, if leaves_a_zero { "0" } else { "" })
        }

        (read_at, has_age) = (true_now(), false)
        tab.type(minutes_field, "{i}")
      }
      :visits_another_screen => {
        tab.click("Your account")
        tab.back()
      }
    }
  }

  tab.click("Send reading")
  expect Server.sent is [sent] and (sent - read_at).abs() <= 2s
}
