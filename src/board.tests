// The countdown and "Power is back", through the page. Each scene starts just after 09:00 UTC.
import test_tabs { css, open_blank_tab, role }
import server/scenarios { becomes_true, move_clock, wait }
import ./account { sign_in_by_form }
import ./helpers/requests { cut_power, reading }
import ./helpers/scenes { add_room }
import ./helpers/tabs { age_field, minutes_field, shows_left }
import ./main { play }
import ./people { invited }

with scenarios

test "the countdown runs from when the display was read, on everyone's screen" with test_tabs {
  play(() => {
    _ = add_room(invited("ann", :administrator))
    (site, office) = (invited("ed", :electrician).open_tab("/"), invited("olive").open_tab("/"))
    expect office.is_visible("Stopping 4 servers in order needs 20 min of battery.")
    site.type(minutes_field, "40")
    site.type(age_field, "4")
    expect site.is_visible("This counts from 08:56.")
    site.click("Start the countdown")

    expect becomes_true(2s, () => office.is_visible("The power is out"))
    expect shows_left(site, 36m) and shows_left(office, 36m)
    expect office.is_visible("Runs out at 09:36. Read as 40 min at 08:56, from ed.")
    expect office.count(css("main form, main .stale")) == 0

    wait(6m + 10s)
    expect shows_left(office, 29m + 50s) and office.title() == "29 min of battery left"
    expect office.is_visible(role(:img, name: "74% of the last reading is left"))
    expect office.is_visible("That reading is 10 min old. It's time for a fresh one.")
  })
}

test "the countdown goes on without the server, and stops at zero" with test_tabs {
  play(() => {
    ed = invited("ed", :electrician)
    _ = cut_power(ed, each(0, 2))
    tab = ed.open_tab("/")
    tab.set_network(:offline)
    wait(3m)
    expect tab.texts(role(:timer)) == ["00:00"] and tab.has_text(css("main"), "Was due to run out")
  })
}

// move_clock moves the server's clock too, so the tab is kept from asking for it.
test "setting a device's clock back adds no time to the countdown" with test_tabs {
  play(() => {
    ed = invited("ed", :electrician)
    _ = cut_power(ed, 30)
    tab = ed.open_tab("/")
    tab.set_network(:offline)
    wait(5m)
    move_clock(-3m)
    wait(2s)
    expect shows_left(tab, 25m - 2s)
  })
}

// A device that has been asleep sees its date jump forward, and that time has really passed.
type ClockEvent = runs | sleeps | is_set_back
type Minutes = Int where 1 <= it <= 20
type ClockEvents = List<(ClockEvent, Minutes)> where it.size <= 6

test "the page keeps the true time, whatever happens to the device's clock" (events: ClockEvents)
    with test_tabs {
  set_time_limit(5m)
  play(() => {
    ed = invited("ed", :electrician)
    _ = cut_power(ed, 200)
    tab = ed.open_tab("/")
    tab.set_network(:offline)
    var skipped = 0m
    started = Clock.monotonic()
    for (event, minutes) in events {
      match event {
        :runs => {}
        :sleeps => {
          move_clock(1m * minutes)
          skipped += 1m * minutes
        }
        :is_set_back => move_clock(-1m * minutes)
      }

      wait(2s)
      expect shows_left(tab, 200m - skipped - (Clock.monotonic() - started))
      tab.type(minutes_field, "{minutes}")
      minute = skipped / 1m
      expect tab.is_visible(
        "This counts from {(9 + minute / 60).zero_pad(2)}:{(minute % 60).zero_pad(2)}."
      )
    }
  })
}

test "times are in the reader's own zone" with test_tabs {
  play(() => {
    _ = cut_power(invited("ed", :electrician), 45)
    tab = open_blank_tab()
    tab.set_time_zone("Australia/Darwin")
    tab.visit("/")
    sign_in_by_form(tab, "ed", "a-password")
    expect tab.is_visible("Runs out at 19:15. Read as 45 min at 18:30, from ed.")
  })
}

test "an electrician ends the outage, once they've confirmed it" with test_tabs {
  play(() => {
    ed = invited("ed", :electrician)
    _ = cut_power(ed, 30)
    tab = ed.open_tab("/")
    tab.click("Power is back")
    tab.click("Cancel")
    expect tab.is_visible("The power is out")
    tab.click("Power is back")
    tab.click("End the outage")
    expect tab.is_visible("No outage reported")
  })
}

test "saying that the power is back doesn't wipe out a reading that came after" with test_tabs {
  play(() => {
    (ed, flo) = (invited("ed", :electrician), invited("flo", :electrician))
    _ = cut_power(ed, 30)
    tab = ed.open_tab("/")
    tab.click("Power is back")
    wait(2m)
    _ = flo.send(reading(12))
    wait(2s)
    tab.click("End the outage")
    expect tab.is_visible("The power is out") and shows_left(tab, 12m - 2s)
    expect tab.has_text(css("body"), "A new reading has just come in")

    // Having seen that reading, they can still end it.
    wait(1s)
    tab.click("Power is back")
    expect tab.has_text(role(:dialog), "The latest reading was taken at 09:02.")
    tab.click("End the outage")
    expect tab.is_visible("No outage reported")
  })
}

test "an outage shows on other screens, and in the title of a hidden tab" with test_tabs {
  play(() => {
    ann = invited("ann", :administrator)
    (hidden, planning) = (ann.open_tab("/"), ann.open_tab("/plan"))
    hidden.hide()
    _ = cut_power(invited("ed", :electrician), 30)
    wait(25s)
    expect hidden.title() == "29 min of battery left"
    expect planning.has_text(css(".banner"), "The power is out, with 29m 3")
  })
}
