// The log of an outage or a restart, in words.
import ../../share/battery { Reading }
import ../../src/outage_log { LogEntry }
import ../../src/outage_rows { Happening }
import ./correction_dialog { Chosen, CorrectButton }
import ./wording

// `correctable` has the readings that get a button, by their entry's id.
pub view LogList(entries: [LogEntry], correctable: Map<Text, Reading> = Map(), on.correct: Chosen) {
  <ol class="log">
    for entry in entries {
      <li>
        <time>{wording.time_of_day(entry.at)}</time>
        <p><strong>{entry.who}</strong>" {describe(entry.what)}."</p>
        if correctable.get(entry.id) is some(reading) {
          <CorrectButton
            aria-label="Correct the reading of {reading.minutes} min at {wording.time_of_day(reading.read_at)}"
            on.click={on.correct(Chosen { id: entry.id, reading })}
          />
        }
      </li>
    }
  </ol>
}

fn describe(what: Happening) -> Text {
  match what {
    :reading(reading) => entered(reading)
    :outdated_reading(reading) => "{entered(reading)}, but a newer reading still stands"
    :correction(_, was, minutes) => "corrected the reading of {wording.time_of_day(was.read_at)} from {was.minutes} to {minutes} min"
    :machine(:added, name) => "added {name} to the plan"
    :machine(:edited, name) => "changed the plan for {name}"
    :machine(:removed, name) => "removed {name} from the plan"
    :machine(:claimed, name) => "claimed {name}"
    :machine(:released, name) => "released {name}"
    :machine(:started, name) => "started to stop {name}"
    :machine(:started_out_of_turn, name) => "started to stop {name}, out of turn"
    :machine(:stopped, name) => "reported {name} stopped"
    :machine(:stopped_out_of_turn, name) => "reported {name} stopped, out of turn"
    :machine(:back_up, name) => "reported {name} back up"
    :machine(:back_up_out_of_turn, name) => "reported {name} back up, out of turn"
    :machine(:running, name) => "reported that {name} is running"
    :machine(:undone, name) => "took back their last report on {name}"
    :margin_set(minutes) => "set the safety margin to {minutes} min"
    :power_back => "reported the power back"
    :new_failure(read_at) =>
      "closed this outage, since there was a new power failure on {wording.date_and_time(read_at)}"
    :list_opened(servers) =>
      "opened the restart list, with {servers.with_noun("server", "servers")}"
    :list_interrupted => "ended the list, since the power had failed again"
    :all_back_up => "finished the list, with every server on it back up"
    :all_running => "confirmed that all are running, which ended the list"
  }
}

fn entered(reading: Reading) -> Text {
  "entered {reading.minutes} min, read at {wording.time_of_day(reading.read_at)}"
}
