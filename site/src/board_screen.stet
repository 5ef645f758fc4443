// The first screen, which everyone watches during an outage.
import calls { Seen }
import icons { Icon }
import ../../share/battery { Reading }
import ../../share/deadlines
import ../../share/plan { Plan }
import ../../src/account { Me }
import ../../src/board { LiveOutage, LiveRestart }
import ../../src/history
import ../../src/power
import ./correction_dialog { Chosen, CorrectButton, CorrectionDialog }
import ./countdown { Countdown }
import ./failure_question { FailureQuestion }
import ./history_screens { OutageTable }
import ./layout { Shell }
import ./log_list { LogList }
import ./reading_form { ReadingForm }
import ./restart_board { RestartBoard }
import ./second_press { Question, SecondPressGuard }
import ./shutdown_order { ShutdownOrder }
import ./wording

view BoardScreen() at "/" in Shell {
  live board = await Server.board.current()
  live me = await Server.account.me()

  if @board.outage is some(outage) {
    <OutageBoard key={outage.id} outage={outage} plan={@board.plan} me={@me}/>
  } else {
    <PowerOnPanel me={@me}>
      if @board.restart is some(restart) {
        <Restarting restart={restart}/>
      } else {
        <AllQuiet plan={@board.plan}/>
      }
    </PowerOnPanel>
    if @board.restart is some(restart) {
      <RestartBoard key={restart.outage_id} list={restart} plan={@board.plan} me={@me}/>
    }
    <RecentOutages/>
  }
  <FailureQuestion/>
  <SecondPressGuard/>
}

view RecentOutages() {
  live outages = Server.history.list()

  if @outages is some(all) {
    <section>
      <h2>"Recent outages"</h2>
      <OutageTable outages={all[..min(all.size, 5)]}/>
    </section>
  }
}

// Goes around what the board says while there's no outage.
view PowerOnPanel(me: Me, children: view()) {
  <div class="panel dark">
    <div class="stack quiet">
      <Icon name={icons.battery_charging}/>
      children()
      <a href="/plan">"Open the shutdown plan"</a>
    </div>
    if me.duties.has(:report_power) {
      <div class="stack">
        <h2>"Has the power failed?"</h2>
        <ReadingForm/>
      </div>
    }
  </div>
}

view AllQuiet(plan: Plan) {
  <h1>"No outage reported"</h1>
  <p class="muted">
    if plan.machines.is_empty() {
      "No servers have been listed yet, so an outage would have a countdown but no deadlines."
    } else {
      "Stopping {plan.machines.size.with_noun("server", "servers")} in order needs "
      <strong>{wording.minutes(deadlines.battery_needed(plan))}</strong>
      " of battery."
    }
  </p>
}

view Restarting(restart: LiveRestart) {
  <h1>"The power is back"</h1>
  <p class="progress" role="status">{restart_board.progress_of(restart)}</p>
  <p class="muted">"The outage ended on {wording.date_and_time(restart.opened_at)}."</p>
}

view OutageBoard(outage: LiveOutage, plan: Plan, me: Me) {
  var correcting: Chosen? = none

  <div class="panel dark">
    <Countdown reading={outage.reading} reader={outage.reader}>
      if outage.reading_id is some(id) and outage.correctable.has(id) {
        <CorrectButton on.click={@correcting = Chosen { id, reading: outage.reading }}/>
      }
    </Countdown>
    if me.duties.has(:report_power) {
      <div class="stack">
        <div class="row">
          <h2>"New reading"</h2>
          <PowerBackButton outage_id={outage.id} reading={outage.reading}/>
        </div>
        <ReadingForm outage_id={outage.id} followed={outage.reading}/>
      </div>
    }
  </div>
  <ShutdownOrder outage={outage} plan={plan} me={me}/>
  <section>
    <header><h2>"Latest reports"</h2></header>
    <LogList
      entries={outage.log}
      correctable={outage.correctable}
      on.correct={@correcting = value}
    />
  </section>
  if @correcting is some(chosen) {
    <CorrectionDialog outage={outage} chosen={chosen} on.close={@correcting = none}/>
  }
}

view PowerBackButton(outage_id: Text, reading: Reading) {
  <button
    class="small end"
    on.click={
      // allow(unchecked-edit): readings keep coming as they watch, and the question names this one.
      seen = Seen.of(reading)
      latest = "The latest reading was taken at {wording.time_of_day(reading.read_at)}."
      question = Question {
        title: "Is the power back?",
        detail: "{latest} This ends the countdown and all claims, for everyone. It can't be undone.",
        accept: "End the outage",
      }
      await second_press.ask_and_send(
        question,
        () => await Server.power.end_outage(outage_id, seen),
      )
    }
  >
    <Icon name={icons.plug_zap}/>"Power is back"
  </button>
}
