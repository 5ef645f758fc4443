// Runs generated outages and restarts on the real server and on a plain model of NOTES.md, and
// compares them after each step. The proofs are about one call. This covers who the caller is taken
// to be, the log, History, the mail, and what outlasts a crash.
import calls { Seen }
import server/scenarios { TestClient, checkpoint, kill, last_as_reply, start, wait }
import ../share/battery { Reading }
import ../share/progress { Claim }
import ../share/receipts { Answer, Choice, Question, Receipt }
import ../share/restart_order { Condition, RestartClaim }
import ./account { signed_in }
import ./helpers/requests { add_machine, live_outage, power_back }
import ./main { play }
import ./outage_rows { Happening, Step }
import ./people { invited }
import ./power

// Ed is an electrician, and Ann and Bo are administrators.
type Person = ann | bo | manager | ed

// Each waits for the one before it.
type Box = app | database | storage

type Few = Int where 0 <= it <= 2
type Report = take | release | start | stop | undo | running
type ListReport = take | release | back_up | undo | all_running
type ListReports = List<(Person, Box, ListReport, Bool)> where it.size <= 12

// How long the power stays on. The next reading is from one to two minutes before that ends.
table Lull  | length: Duration {
  short     | 5m
  just_in   | 31m
  just_over | 32m
}

type Action =
  | read(who: Person, minutes: Few, ago: Few)
  | answer(who: Person, choice: Choice)
  | correct(who: Person, newest_but: Few, minutes: Few)
  | pause(over_29_minutes_by: Few)
  | report(who: Person, about: Box, what: Report, is_warned: Bool)
  | power_back(reports: ListReports, lull: Lull)
  | crash

type Actions = List<Action> where it.size <= 24

data Hold { who: Person, has_started: Bool = false, has_stopped: Bool = false }

// A reading, with the number that it now has. `id` is the server's, and is noted once it's saved.
data Entered { reader: Person, reading: Reading, id: Text = "" }

type Model {
  reading: Reading,
  reader: Person,
  entered: List<Entered>,
  holds: Map<Box, Hold> = Map(),
  log: List<(Text, Happening)> = [],
  still_off: Set<Box> = Set(),
  unfinished: Set<Box> = Set(),
}

fn Model.new(who: Person, first: Reading) -> Model {
  var model = Model {
    reading: first,
    reader: who,
    entered: [Entered { reader: who, reading: first }],
  }

  model.add_to_log(who, :reading(first))
  model
}

fn Model.add_to_log(edit self, who: Person, what: Happening) { @log.push((name_of(who), what)) }

fn name_of(who: Person) -> Text {
  if who is :manager { "Manager" } else { who.name }
}

fn Model.is_stopped(self, about: Box) -> Bool {
  @still_off.has(about) or @holds.get(about)?.has_stopped == true
}

// Returns the receipt, and the outage that the reading closed, if any.
fn Model.read(edit self, who: Person, entered: Reading, answer: Answer?) -> (Receipt, Model?) {
  choice = if answer?.last == @reading { answer?.choice } else { none }
  if entered.read_at - @reading.read_at > 30m {
    if choice is none {
      return (:unsaved(Question { entered, last: @reading }), none)
    }

    if choice is some(:new_failure) {
      @add_to_log(who, :new_failure(entered.read_at))
      return (:followed, replace(edit self, Model(who, entered)))
    }
  }

  is_followed = (entered.read_at, -entered.minutes) > (@reading.read_at, -@reading.minutes)
  if is_followed { (@reading, @reader) = (entered, who) }
  @entered.push(Entered { reader: who, reading: entered })
  @add_to_log(who, if is_followed { :reading(entered) } else { :outdated_reading(entered) })
  if answer is not none and choice is none { return (:joined(is_followed), none) }
  (if is_followed { :followed } else { :outdated }, none)
}

fn may_correct(who: Person, entered: Entered) -> Bool { who is :manager or who == entered.reader }

// Returns whether it's accepted.
fn Model.correct(edit self, who: Person, index: Int, minutes: Int) -> Bool {
  was = copy @entered[index]
  if not may_correct(who, was) { return false }
  if was.reading.minutes == minutes { return true }
  @entered[index].reading.minutes = minutes
  @add_to_log(who, :correction(was.id, was.reading, minutes))

  // It's as if every reading had been sent with the number that it has now.
  (@reading, @reader) = (@entered[0].reading, @entered[0].reader)
  for next in @entered {
    if (next.reading.read_at, -next.reading.minutes) > (@reading.read_at, -@reading.minutes) {
      (@reading, @reader) = (next.reading, next.reader)
    }
  }

  true
}

// Returns whether it's accepted.
fn Model.report(edit self, who: Person, about: Box, what: Report, is_warned: Bool) -> Bool {
  if who is :ed { return false }
  if @still_off.has(about) {
    if what is not :running { return false }
    _ = @still_off.swap_remove(about)
    _ = @unfinished.swap_remove(about)
    @add_to_log(who, :machine(:running, about.name))
    return true
  }

  var hold = @holds.get(about) else {
    if what is not :take { return false }
    @holds[about] = Hold { who }
    @add_to_log(who, :machine(:claimed, about.name))
    return true
  }

  if hold.who != who and not (what is :release and who is :manager) { return false }
  is_turn = Box.all[..Int(about)].all(earlier => @is_stopped(earlier))
  step: Step = match what {
    :take => return true
    :running => return false
    :release => :released
    :start => {
      if hold.has_started or hold.has_stopped or not (is_turn or is_warned) { return false }
      hold.has_started = true
      if is_turn { :started } else { :started_out_of_turn }
    }
    :stop => {
      if hold.has_stopped or not (is_turn or is_warned or hold.has_started) { return false }
      hold.has_stopped = true
      if is_turn { :stopped } else { :stopped_out_of_turn }
    }
    :undo => {
      if not hold.has_started and not hold.has_stopped { return false }
      if hold.has_stopped { hold.has_stopped = false } else { hold.has_started = false }
      :undone
    }
  }

  if what is :release { _ = @holds.swap_remove(about) } else { @holds[about] = hold }
  @add_to_log(who, :machine(step, about.name))
  true
}

data Row {
  condition: Condition,
  holder: Person? = none,
  was_claimed: Bool = false,
  is_up: Bool = false,
}

// The restart list, which is open while it has rows.
type ListModel { opened_at: Moment, rows: Map<Box, Row> = Map(), log: List<(Text, Happening)> = [] }

fn ListModel.new(ended: Model, now: Moment) -> ListModel {
  var list = ListModel { opened_at: now }
  for about in Box.all {
    if now - ended.reading.read_at >= 1m * ended.reading.minutes {
      list.rows[about] = Row { condition: :unsure }
    } else if ended.is_stopped(about) {
      list.rows[about] = Row { condition: :off }
    } else if ended.holds.get(about)?.has_started == true or ended.unfinished.has(about) {
      list.rows[about] = Row { condition: :unsure }
    }
  }

  if list.rows.size > 0 { list.log.push(("ed", :list_opened(list.rows.size))) }
  list
}

fn ListModel.end(edit self, who: Person, reason: Happening) {
  @rows = Map()
  @log.push((name_of(who), reason))
}

// Returns whether it's accepted.
fn ListModel.report(edit self, who: Person, about: Box, what: ListReport, is_warned: Bool) -> Bool {
  if who is :ed or @rows.size == 0 { return false }
  if what is :all_running {
    if who is :manager { @end(who, :all_running) }
    return who is :manager
  }

  var row = @rows.get(about) else return false
  is_turn = Box.all[Int(about) + 1..].all(later => @rows.get(later)?.is_up != false)
  step: Step = match what {
    :take if row.holder == who => return true
    :take if row.holder is none => {
      row = Row { ..row, holder: who, was_claimed: true }
      :claimed
    }
    :release if row.holder == who or (row.holder is not none and who is :manager) => {
      row = Row { ..row, holder: none, is_up: false }
      :released
    }
    :back_up if row.holder == who and not row.is_up and (is_turn or is_warned) => {
      row.is_up = true
      if is_turn { :back_up } else { :back_up_out_of_turn }
    }
    :undo if row.holder == who and row.is_up => {
      row.is_up = false
      :undone
    }
    else => return false
  }

  @rows[about] = row
  @log.push((name_of(who), :machine(step, about.name)))
  if @rows.all((_, it) => it.is_up) { @end(who, :all_back_up) }
  true
}

// Carries the list over to the outage that ends it.
fn ListModel.interrupt(edit self, edit next: Model) {
  is_soon = next.reading.read_at - @opened_at <= 30m
  for about, row in @rows {
    if not row.is_up { _ = next.unfinished.add(about) }
    if row.condition is :off and not row.was_claimed and is_soon { _ = next.still_off.add(about) }
  }

  if @rows.size > 0 { @end(:ed, :list_interrupted) }
}

// A refusal has to be the server's own, and not a broken rule or a panic.
fn send_report(client: TestClient, id: Str, what: Report, is_warned: Bool) -> Bool {
  outage = live_outage(client)
  unclaimed = Claim { machine_id: id, holder_id: "", claimed_at: Moment.epoch() }
  seen = Seen.of(outage.claims.first_where(held => held.machine_id == id) else unclaimed)
  status = client.post_call(match what {
    :take => Server.shutdown.claim_machine(outage.id, id)
    :release => Server.shutdown.release(seen)
    :start => Server.shutdown.report_started(seen, is_warned)
    :stop => Server.shutdown.report_stopped(seen, is_warned)
    :undo => Server.shutdown.undo(seen)
    :running => Server.shutdown.report_running(outage.id, id)
  }).status()

  expect status < 500
  status == 200
}

fn send_list_report(
  client: TestClient,
  outage_id: Str,
  id: Str,
  what: ListReport,
  is_warned: Bool,
) -> Bool {
  unclaimed = RestartClaim { holder_id: "", claimed_at: Moment.epoch() }
  seen = Seen.of(client.send(Server.board.current()).restart?.listed.get(id)?.held else unclaimed)
  status = client.post_call(match what {
    :take => Server.restart.claim_machine(outage_id, id)
    :release => Server.restart.release(outage_id, id, seen)
    :back_up => Server.restart.report_back_up(outage_id, id, seen, is_warned)
    :undo => Server.restart.undo(outage_id, id, seen)
    :all_running => Server.restart.confirm_all_running(outage_id)
  }).status()

  expect status < 500
  status == 200
}

fn compare_list(client: TestClient, ids: [Text], list: ListModel) {
  shown = client.send(Server.board.current()).restart else {
    expect list.rows.size == 0
    return
  }

  expect shown.listed.size == list.rows.size and list.rows.size > 0
  for about, row in list.rows {
    listing = shown.listed.get(ids[Int(about)]) else panic("not listed")
    expect (listing.condition, listing.is_back_up()) == (row.condition, row.is_up)
    expect shown.holders.get(listing.held?.holder_id else "") == row.holder.map(name_of)
  }
}

fn compare_restart_report(client: TestClient, outage_id: Str, list: ListModel) {
  report = client.send(Server.history.report(outage_id))
  expect report.restart_log.map(it => (it.who, it.what)) == list.log
  is_finished = list.log.last()?.1 is some(:all_back_up | :all_running)
  expect (report.all_back_up_at is not none) == is_finished
}

fn begin_outage(ed: TestClient, lull: Lull) -> Model {
  wait(lull.length)
  first = Reading { minutes: 1, read_at: Clock.now().round_down(1m) - 1m }
  expect ed.send(Server.power.enter_reading(none, first.minutes, first.read_at, none)) is :followed
  wait(100ms)
  var model = Model(:ed, first)
  note_reading_id(ed, edit model)
  model
}

fn note_reading_id(client: TestClient, edit model: Model) {
  model.entered[model.entered.size - 1].id = live_outage(client).log[0].id
}

fn compare_board(client: TestClient, ids: [Text], model: Model) {
  outage = live_outage(client)
  expect outage.reading == model.reading and outage.reader.lower_ascii() == model.reader.name
  followed = model.entered.first_where(it => it.id == outage.reading_id) else panic("not entered")
  expect (followed.reading, followed.reader) == (model.reading, model.reader)
  expect outage.log.map(it => (it.who, it.what)) == model.log.reversed()[..min(model.log.size, 12)]
  expect outage.still_off == Box.all.filter(it => model.still_off.has(it)).map(it => ids[Int(it)])
  expect outage.claims.size == model.holds.size
  for about, hold in model.holds {
    held = outage.claims.first_where(it => it.machine_id == ids[Int(about)]) else panic("unclaimed")
    expect outage.holders.get(held.holder_id)?.lower_ascii() == hold.who.name
    expect (held.started_at is not none, held.stopped_at is not none)
      == (hold.has_started, hold.has_stopped)
  }
}

fn end_and_compare_report(ed: TestClient, edit model: Model) -> ListModel {
  // Readings are on the minute, so this keeps the model's clock on the server's side of one.
  if Clock.now() - Clock.now().round_down(1m) > 59s { wait(1s) }
  (id, list) = (live_outage(ed).id, ListModel(model, Clock.now()))
  ed.send(power_back(ed, id))
  model.add_to_log(:ed, :power_back)
  compare_report(ed, id, model, is_end_reported: true)
  wait(100ms)  // for the mail, which is dropped once its list has ended
  list
}

fn compare_report(client: TestClient, id: Str, model: Model, is_end_reported: Bool) {
  report = client.send(Server.history.report(id))
  expect (report.overview.lasted is not none, report.battery_left is not none)
    == (is_end_reported, is_end_reported)
  expect report.log.map(it => (it.who, it.what)) == model.log
  for about in Box.all {
    (shown, hold) = (report.machines[Int(about)], model.holds.get(about))
    expect shown.name == about.name
      and shown.holder?.lower_ascii() == hold.map(it => Text(it.who.name))
    expect (shown.stopped_at is not none) == (hold?.has_stopped == true)
    expect shown.is_still_off == model.still_off.has(about)
  }

  expect report.overview.stopped == Box.all.count(about => model.is_stopped(about))
}

// Returns the question that its sender is left with, if any.
fn send_reading(
  client: TestClient,
  edit model: Model,
  who: Person,
  entered: Reading,
  answer: Answer?,
) -> Question? {
  id = live_outage(client).id
  (receipt, closed) = model.read(who, entered, answer)
  expect client.send(Server.power.enter_reading(id, entered.minutes, entered.read_at, answer))
    == receipt
  if closed is some(old_outage) {
    compare_report(client, id, old_outage, is_end_reported: false)
  }

  if receipt is :unsaved(question) { return question }
  note_reading_id(client, edit model)
  none
}

fn send_correction(client: TestClient, edit model: Model, who: Person, index: Int, minutes: Int) {
  (outage, target) = (live_outage(client), copy model.entered[index])
  for entered in model.entered {
    if entered.id != outage.reading_id and outage.log.all(line => line.id != entered.id) {
      continue
    }

    expect outage.correctable.get(entered.id)
      == if may_correct(who, entered) { some(entered.reading) } else { none }
  }

  correcting =
    Server.correcting.correct_reading(outage.id, target.id, Seen.of(target.reading), minutes)
  expect client.post_call(correcting).status()
    == if model.correct(who, index, minutes) { 200 } else { 403 }
}

fn run_on_both(actions: [Action]) {
  clients = [
    invited("ann", :administrator), invited("bo", :administrator), signed_in("manager"),
    invited("ed", :electrician),
  ]
  ed = copy clients[Int(Person.ed)]
  var ids = List<Text>()
  for about in Box.all {
    ids.push(add_machine(clients[0], about.name, 5, ids[max(ids.size - 1, 0)..]))
  }

  since = checkpoint()
  var model = begin_outage(ed, :short), lists = 0
  var questions = List<Question?>.filled(Person.all.size, none)
  for action in actions {
    match action {
      :read(who, minutes, ago) => {
        entered = Reading { minutes, read_at: Clock.now().round_down(1m) - 1m * ago }
        questions[Int(who)] = send_reading(clients[Int(who)], edit model, who, entered, none)
      }
      :answer(who, choice) => if questions[Int(who)].take() is some(asked) {
        answer = Answer { last: asked.last, choice }
        questions[Int(who)] =
          send_reading(clients[Int(who)], edit model, who, asked.entered, answer)
      }
      :correct(who, newest_but, minutes) => {
        index = max(model.entered.size - 1 - newest_but, 0)
        send_correction(clients[Int(who)], edit model, who, index, minutes)
      }
      :pause(extra) => wait(29m + 1m * extra)
      :report(who, about, what, is_warned) => {
        expect send_report(clients[Int(who)], ids[Int(about)], what, is_warned)
          == model.report(who, about, what, is_warned)
      }
      :power_back(reports, lull) => {
        outage_id = live_outage(ed).id
        var list = end_and_compare_report(ed, edit model)
        lists += Int(list.rows.size > 0)
        compare_list(ed, ids, list)
        for (who, about, what, is_warned) in reports {
          expect send_list_report(clients[Int(who)], outage_id, ids[Int(about)], what, is_warned)
            == list.report(who, about, what, is_warned)
          compare_list(ed, ids, list)
        }

        compare_report(ed, outage_id, model, is_end_reported: true)
        model = begin_outage(ed, lull)
        list.interrupt(edit model)
        compare_list(ed, ids, list)
        compare_restart_report(ed, outage_id, list)
      }
      :crash => {
        kill()
        start([])
      }
    }

    compare_board(ed, ids, model)
    wait(100ms)  // for the mail, which is dropped once its outage is over
  }

  last_list = end_and_compare_report(ed, edit model)
  compare_list(ed, ids, last_list)
  mails = since.outgoing_calls("MAIL ann@").map(it => last_as_reply([it]).body)
  expect mails.count(it => it.contains("battery left")) == ed.send(Server.history.list()).size
  expect mails.size == ed.send(Server.history.list()).size + lists + Int(last_list.rows.size > 0)
}

test "the server agrees with a plain model of an outage" (actions: Actions) with scenarios {
  set_time_limit(5m)
  play(() => run_on_both(actions))
}

type Reports = List<(Box, Report, Bool)> where it.size <= 24

// Actions by anyone seldom get as far as a stop, since most are refused.
test "the server agrees with the model when one administrator holds everything" (reports: Reports)
    with scenarios {
  set_time_limit(5m)
  claiming = Box.all.map(about => Action.report(:ann, about, :take, false))
  play(
    () => run_on_both(
      claiming
        + reports.map(((about, what, is_warned)) => Action.report(:ann, about, what, is_warned))
    )
  )
}

// Ed and Bo each send a reading after a pause, and then they answer.
data Gap { extra: Few, ago: Few, is_ed_first: Bool, choices: (Choice, Choice) }
type Gaps = List<Gap> where it.size <= 6

// Actions by anyone seldom get as far as an answer, let alone one that's out of date.
test "the server agrees with the model when readings are far apart" (gaps: Gaps) with scenarios {
  set_time_limit(5m)
  var actions = List<Action>()
  for gap in gaps {
    (first, second) = if gap.is_ed_first { (Person.ed, Person.bo) } else { (Person.bo, Person.ed) }
    actions.append([
      :report(:ann, :app, :take, false), :report(:ann, :app, :stop, false), :pause(gap.extra),
      :read(:ed, 2, gap.ago), :pause(gap.extra), :read(:bo, 1, 0), :answer(first, gap.choices.0),
      :answer(second, gap.choices.1),
    ])
  }

  play(() => run_on_both(actions))
}

test "an answer that's set aside is asked for again, if the gap is still long" with scenarios {
  (first, second) = (each(Choice.all), each(Choice.all))
  play(() => run_on_both([
    :pause(2),
    :read(:ed, 2, 0),
    :pause(2),
    :read(:bo, 1, 0),
    :answer(:ed, first),
    :answer(:bo, second),
    :answer(:bo, second),
  ]))
}

// Someone sends a reading, and then they or a manager try to correct a recent one.
data Slip { who: Person, sent: Few, ago: Few, is_by_manager: Bool, newest_but: Few, right: Few }
type Slips = List<Slip> where it.size <= 8

// Actions by anyone seldom correct one of several readings from the same instant.
test "the server agrees with the model when readings are corrected" (slips: Slips) with scenarios {
  set_time_limit(5m)
  var actions: List<Action> = [:report(:ann, :app, :take, false), :report(:ann, :app, :stop, false)]
  for slip in slips {
    corrector = if slip.is_by_manager { Person.manager } else { slip.who }
    actions.append([
      :read(slip.who, slip.sent, slip.ago),
      :correct(corrector, slip.newest_but, slip.right),
    ])
  }

  play(() => run_on_both(actions))
}

test "an answer is asked for again, if the reading that it named has been corrected"
    with scenarios {
  choice = each(Choice.all)
  play(() => run_on_both([
    :pause(2),
    :read(:bo, 2, 0),
    :correct(:ed, 0, 2),
    :answer(:bo, choice),
    :answer(:bo, choice),
  ]))
}

type Handling = untouched | claimed | released | back_up | taken_back

// One outage and its restart, with what's done to each server in each.
data Round { is_battery_flat: Bool, in_outage: [Report; 3], on_list: [Handling; 3], lull: Lull }

type Rounds = List<Round> where it.size <= 4

table reports_for(handling: Handling) -> List<ListReport> {
  :untouched  => []
  :claimed    => [:take]
  :released   => [:take, :release]
  :back_up    => [:take, :back_up]
  :taken_back => [:take, :back_up, :undo]
}

// Actions by anyone seldom stop a server before the battery is flat, so little is ever still off.
test "the server agrees with the model when the power keeps failing" (rounds: Rounds)
    with scenarios {
  set_time_limit(5m)
  var actions = List<Action>()
  for round in rounds {
    if not round.is_battery_flat { actions.push(:read(:ed, 2, 0)) }
    var reports = List<(Person, Box, ListReport, Bool)>()
    for i, about in Box.all {
      actions.append([
        :report(:ann, about, :take, false),
        :report(:ann, about, round.in_outage[i], true),
      ])
      for what in reports_for(round.on_list[i]) { reports.push((:bo, about, what, true)) }
    }

    actions.push(:power_back(reports, round.lull))
  }

  play(() => run_on_both(actions))
}

test "the server agrees with the model about a server that's off through two outages"
    with scenarios {
  (handling, lull) = (each(Handling.all), each(Lull.all))
  play(() => run_on_both([
    :read(:ed, 2, 0),
    :report(:ann, :app, :take, false),
    :report(:ann, :app, :stop, false),
    :report(:ann, :database, :take, false),
    :report(:ann, :database, :stop, false),
    :power_back(reports_for(handling).map(what => (Person.bo, Box.app, what, true)), lull),
    :read(:ed, 2, 0),
    :report(:bo, :database, :running, false),
    :power_back([], :short),
  ]))
}
