// Asking whether a reading that comes long after the last one is of a new power failure.
import widgets/dialog
import ../../share/receipts { Choice, Question }
import ./second_press { AnswerButton }
import ./wording

var asked: Question? = none
var choice: Choice? = none

// Returns none if the question is dismissed.
pub fn ask(question: Question) -> Choice? {
  @asked = question
  await until @asked is none
  @choice
}

fn close(chosen: Choice?) { (@asked, @choice) = (none, chosen) }

// Draw this outside the outage's board, so that it stays if someone else starts a new outage.
pub view FailureQuestion() {
  if @asked is some(question) {
    Question { entered, last } = question
    <dialog.AlertDialog class="confirm" aria-labelledby="failure-question" on.close={close(none)}>
      <h2 id="failure-question">"Is this a new power failure?"</h2>
      <p>
        "The last reading was taken on " <strong>{wording.date_and_time(last.read_at)}</strong> "."
      </p>
      <p>
        "Yours says "
        <strong>"{entered.minutes} min"</strong>
        " at {wording.time_of_day(entered.read_at)}. "
        "Going by the last one, it would say about {wording.minutes(last.time_left(entered.read_at))}."
      </p>
      <p>
        "If the power came back in between, it's a new failure. Every server then counts as running, all claims end, and the administrators are mailed."
      </p>
      <div class="confirm-buttons">
        <button type="button" autofocus on.click={close(none)}>"Cancel"</button>
        <AnswerButton on.click={close(:same_outage)}>"Same outage"</AnswerButton>
        <AnswerButton on.click={close(:new_failure)}>"New power failure"</AnswerButton>
      </div>
    </dialog.AlertDialog>
  }
}
