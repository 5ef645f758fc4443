// The example in README.md, step by step.
import test_tabs { css, open_tab, role }
import server/scenarios { wait }
import ./account { sign_in_by_form }
import ./helpers/tabs { deadlines_on, minutes_field, press, runs_out_at, statuses_on }
import ./main { play }

test "the README's outage goes as it says" with scenarios, test_tabs {
  set_time_limit(2m)
  play(() => {
    tab = open_tab("/")
    sign_in_by_form(tab, "manager", "a-password")
    tab.click("Plan")
    servers: List<(Text, Text, List<Text>)> = [
      ("Dispatch", "4", []),
      ("Files", "3", []),
      ("Database", "10", ["Dispatch"]),
      ("Storage", "6", ["Database", "Files"]),
    ]
    for (name, minutes, waits_for) in servers {
      tab.click("Add a server")
      tab.type("Name", name)
      tab.type("Minutes it takes to stop", minutes)
      for earlier in waits_for {
        tab.type("Must stop first", earlier)
        tab.click(role(:option, name: earlier))
      }

      press(tab, ["Save"])
    }

    tab.click("Board")
    tab.type(minutes_field, "30")
    tab.click("Start the countdown")
    expect runs_out_at(tab, "09:30")
    expect tab.texts(css(".job h3")) == ["Dispatch", "Database", "Files", "Storage"]
    expect statuses_on(tab) == ["Ready", "Waiting", "Ready", "Waiting"]
    expect deadlines_on(tab)
      == ["Start by 09:10", "Start by 09:14", "Start by 09:21", "Start by 09:24"]

    press(tab, ["Claim Dispatch"])
    wait(3s)
    press(tab, ["Stopped Dispatch"])
    expect statuses_on(tab)[..2] == ["Stopped", "Ready"]

    press(tab, ["Power is back", "End the outage"])
    expect tab.is_visible("Restart list") and tab.texts(css(".job h3")) == ["Dispatch"]
  })
}
