// Putting right the number of a reading that was mistyped.
import calls { Seen }
import icons { Icon }
import widgets/dialog
import widgets/toasts
import ../../share/battery { BatteryMinutes, Reading }
import ../../src/board { LiveOutage }
import ../../src/correcting
import ./layout { Field }
import ./second_press
import ./wording

// The reading whose "Correct" was pressed, as it was then.
pub data Chosen { id: Text, reading: Reading }

pub view CorrectButton(...button) {
  <button type="button" class="small" ...><Icon name={icons.pencil}/>"Correct"</button>
}

// Draw this apart from the buttons, so that it stays on its reading while newer ones come in.
pub view CorrectionDialog(outage: LiveOutage, chosen: Chosen, on.close) {
  // Once a reading has left the board's log, it only comes back if it's corrected.
  live reading = outage.correctable.get(chosen.id) else chosen.reading
  live decision = calls.deciding_on(@reading)

  fn send(seen: Seen<Reading>, minutes: BatteryMinutes) {
    // Saving is never held up, but the dialog then closes, and may uncover a report on that spot.
    is_followed = await second_press.time_from_result(
      () => await Server.correcting.correct_reading(outage.id, chosen.id, seen, minutes)
    )
    if is_followed {
      toasts.show("The countdown follows that reading, of {minutes} min.", kind: :success)
    } else {
      toasts.show(
        "That reading says {minutes} min, but the countdown follows another.",
        kind: :warning,
      )
    }

    on.close()  // This does nothing if it was canceled meanwhile, so it leaves a later dialog open.
  }

  <dialog.Dialog class="confirm" aria-labelledby="correction" on.close={on.close()}>
    <h2 id="correction">"Correct a reading"</h2>
    <p>
      "It says " <strong>"{@reading.minutes} min"</strong>
      ", read at " <strong>{wording.time_of_day(@reading.read_at)}</strong> "."
    </p>
    <form data-never-store="" on.submit={await send(@decision.seen, form)}>
      <Field
        label="The right number of minutes"
        name="minutes"
        inputmode="numeric"
        autocomplete="off"
        required
        autofocus
      />
      <div class="confirm-buttons">
        <button type="button" on.click={on.close()}>"Cancel"</button>
        <button class="primary">"Save correction"</button>
      </div>
    </form>
  </dialog.Dialog>
}
