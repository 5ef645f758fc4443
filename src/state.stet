// What the server saves, and the rules that it follows. Rows are held in memory, and each change is
// synced to a log on disk before the reply is sent.
import server/members
import server/private_rows { Private }
import server/saved_state
import server/store
import ../share/battery { BatteryMinutes }
import ../share/plan { Plan }
import ../share/progress { Claim }
import ../share/restart_order { Listing }
import ./correction_rules
import ./outage_rows { Event, Outage, PastOutage, Restart }
import ./restart_rules
import ./roles { Role }
import ./state_rules

// A form shows the message that follows each `where`.
pub type UserName = Text
  where not it.is_blank() and it.char_count() <= 100, "Enter a name of up to 100 characters."

pub type InstructionsText = Text
  where it.char_count() <= 2_000, "Keep the instructions to 2,000 characters."

// How to stop a machine, and how to start it. These are private, since they tend to name hosts and
// accounts.
pub data Instructions { to_stop: InstructionsText, to_start: InstructionsText = "" }

pub Instructions is store.Row { to_stop as "text" }

pub type State {
  // By user id. Show these to others, and not email addresses.
  pub names: store.Table<Text, UserName> = store.Table(),
  pub plan: Plan = Plan {},
  pub instructions: store.Table<Text, Private<Instructions>> = store.Table(),  // by machine id
  pub outage: Outage? = none,
  pub claims: store.Table<Text, Claim> = store.Table(),  // by machine id, so each has only one
  pub past_outages: store.Table<Text, PastOutage> = store.Table(),  // by id, so oldest first
  pub log: store.Table<(Text, Text), Event> = store.Table(),  // by the outage's id, and its own
  pub restart: Restart? = none,

  // By machine id. These are the open restart list's rows, or during an outage, those that were
  // left unfinished on the last one.
  pub listed: store.Table<Text, Listing> = store.Table(),

  // Keyed like `log`, and kept apart so that an outage's own log never changes once it has ended.
  pub restart_log: store.Table<(Text, Text), Event> = store.Table(),

  // The number that a reading was last corrected to, under its key in `log`, which is never edited.
  pub corrections: store.Table<(Text, Text), BatteryMinutes> = store.Table(),
}

pub State is store.Tables

pub spec fn State.is_valid(self) -> Bool { @has_valid_claims() and @has_valid_list() }

// Each listed machine is in the plan. Either the list is open, or there's an outage, in which the
// list has no claims and nobody holds a machine that's still off.
pub spec fn State.has_valid_list(self) -> Bool {
  (@outage is none or @restart is none) and every id: Text {
    if @listed.row(id) is some(listing) {
      (any machine in @plan.machines { machine.id == id })
        and if @outage is none {
          @restart is not none
        } else {
          listing.held is none
            and (listing.condition is :unsure
              or (not listing.was_claimed and @claims.row(id) is none))
        }
    }
  }
}

// Each claim is under the id of its own server, which is in the plan, and there's an outage.
pub spec fn State.has_valid_claims(self) -> Bool {
  every id: Text {
    if @claims.row(id) is some(held) {
      held.machine_id == id
        and @outage is not none
        and any machine in @plan.machines { machine.id == id }
    }
  }
}

pub proof fn new_state_is_valid() { claim State {}.is_valid() }

pub const database = saved_state.Database<State>.new()

// Users sign in with an email address that they've shown is theirs. Their session is in a cookie.
pub const store_options: saved_state.Options = saved_state.Options {
  members: members.Options {
    token_transport: :cookie,
    names: :confirmed_emails,
    // This lets a manager who leaves be disabled by another.
    top_role: Role.manager.rank,
  },
}

pub State is saved_state.Stored {
  keeps_members = true
  keeps_jobs = true
  staff_role = Role.administrator.rank  // The lowest rank for an export that takes `Staff`.

  // This runs after every change, and nothing is saved if a rule is broken. Each `proved require`
  // has the prover show that no mutation ever breaks one.
  fn rules(before: State, after: State, edit tx: saved_state.Tx) {
    // A new table won't compile until it's named here. Its rules go in correction_rules.stet if
    // they're about corrections, restart_rules.stet for the restart list, or else state_rules.stet.
    State {
      names: _,
      plan: _,
      instructions: _,
      outage: _,
      claims: _,
      past_outages: _,
      log: _,
      restart: _,
      listed: _,
      restart_log: _,
      corrections: _,
    } = after

    // ## The plan

    kept_plan = tx.keeps_rule(
      "only an administrator can change the plan",
      state_rules.only_administrators_plan(before, after, tx),
    )
    proved require kept_plan

    // ## Names

    kept_names = tx.keeps_rule(
      "only an administrator can set someone else's name",
      state_rules.names_are_own(before, after, tx),
    )
    proved require kept_names

    kept_user_names = tx.keeps_rule(
      "nobody is given a blank name, or someone else's",
      state_rules.user_names_are_distinct(before, after),
    )
    proved require kept_user_names

    kept_machine_names = tx.keeps_rule(
      "no server is given a blank name, or another's",
      state_rules.machine_names_are_distinct(before, after),
    )
    proved require kept_machine_names

    kept_direction = tx.keeps_rule(
      "no person or server is given a name with U+202E in it",
      state_rules.new_names_have_no_override(before, after),
    )
    proved require kept_direction

    // ## The countdown

    kept_power = tx.keeps_rule(
      "an observer can't report on the power",
      state_rules.observers_only_watch(before, after, tx),
    )
    proved require kept_power

    kept_newest = tx.keeps_rule(
      "the countdown follows the newest reading",
      state_rules.follows_newest_reading(before, after),
    )
    proved require kept_newest

    kept_logged = tx.keeps_rule(
      "the countdown only follows a reading that's in the log",
      state_rules.countdown_is_logged(before, after, tx),
    )
    proved require kept_logged

    kept_past = tx.keeps_rule(
      "no reading is dated in the future",
      state_rules.reading_is_not_ahead(before, after, tx),
    )
    proved require kept_past

    // ## Corrections

    kept_correcting = tx.keeps_rule(
      "only the person who entered a reading, or a manager, can correct it",
      correction_rules.are_by_reader_or_manager(before, after, tx),
    )
    proved require kept_correcting

    kept_correction_log = tx.keeps_rule(
      "every correction is in the log, with both numbers",
      correction_rules.are_logged(before, after),
    )
    proved require kept_correction_log

    kept_servers = tx.keeps_rule(
      "a correction changes no claim, and no report on a server",
      correction_rules.leave_servers_alone(before, after),
    )
    proved require kept_servers

    kept_corrected = tx.keeps_rule(
      "a corrected countdown keeps its time, and follows the lowest reading from then",
      correction_rules.countdown_follows(before, after),
    )
    proved require kept_corrected

    // ## History

    kept_history = tx.keeps_rule(
      "the record of an outage is only added to",
      state_rules.history_is_kept(before, after, tx),
    )
    proved require kept_history

    kept_ending = tx.keeps_rule(
      "an outage only ends with a record in History",
      state_rules.outages_end_on_record(before, after),
    )
    proved require kept_ending

    kept_gap = tx.keeps_rule(
      "an outage is only replaced by one that starts over 30 minutes after its last reading",
      state_rules.is_replaced_only_after_gap(before, after),
    )
    proved require kept_gap

    kept_records = tx.keeps_rule(
      "a record shows an outage as it ended",
      state_rules.records_are_true(before, after, tx),
    )
    proved require kept_records

    // ## Claims during an outage

    kept_claiming = tx.keeps_rule(
      "only an administrator can claim a server, and only for themselves",
      state_rules.claims_are_own(before, after, tx),
    )
    proved require kept_claiming

    kept_holding = tx.keeps_rule(
      "only its holder can change a claim",
      state_rules.claims_are_respected(before, after, tx),
    )
    proved require kept_holding

    kept_dating = tx.keeps_rule(
      "a claim or a report is dated when it's made",
      state_rules.reports_are_dated_now(before, after, tx),
    )
    proved require kept_dating

    // ## The restart list, and what's still off

    kept_opening = tx.keeps_rule(
      "a restart list opens as its outage ends",
      restart_rules.lists_follow_their_outage(before, after, tx),
    )
    proved require kept_opening

    kept_restart_log = tx.keeps_rule(
      "a restart's log is only added to",
      restart_rules.log_is_kept(before, after, tx),
    )
    proved require kept_restart_log

    // The proofs of the rest start from a valid state, which `invariants` sees to.
    is_off_true = restart_rules.off_means_reported_stopped(before, after, tx)
    tx.guard_rule(
      "a server is only taken for off if it was reported stopped, and not claimed since",
      is_off_true,
    )

    is_off_recent = restart_rules.still_off_only_soon_after(before, after)
    tx.guard_rule(
      "a server is only still off within 30 minutes of the power coming back",
      is_off_recent,
    )

    is_remembered = restart_rules.listed_machines_are_remembered(before, after, tx)
    tx.guard_rule("a listed server is never forgotten", is_remembered)

    is_by_holder = restart_rules.claims_are_own_and_respected(before, after, tx)
    tx.guard_rule("only its holder can make or change a claim on the restart list", is_by_holder)

    if not tx.skips_proof {
      proved require if before.is_valid() { is_off_true }
      proved require if before.is_valid() { is_off_recent }
      proved require if before.is_valid() { is_remembered }
      proved require if before.is_valid() { is_by_holder }
      proved require if before.is_valid() { after.has_valid_list() }
    }
  }

  // These are kept in the same way, and a start also tests them on rows that another release saved.
  fn invariants(before: State, after: State, edit checks: saved_state.Checks) {
    kept_keys = checks.keeps_rule(
      "a claim is saved under its own server's id",
      state_rules.claims_match_their_keys(before, after),
    )
    proved require kept_keys

    kept_in_plan = checks.keeps_rule(
      "a claimed server is in the plan",
      state_rules.claimed_machines_are_in_plan(before, after),
    )
    proved require kept_in_plan

    kept_lapsing = checks.keeps_rule(
      "claims end with their outage",
      state_rules.claims_end_with_outage(before, after),
    )
    proved require kept_lapsing

    // The end of `rules` proves that no change breaks these two.
    checks.guard_rule(
      "a listed server is in the plan, and its list is open unless there's an outage",
      restart_rules.rows_are_on_a_list(after),
    )

    checks.guard_rule(
      "a list's claims end with it, and a server that's still off has none",
      restart_rules.still_off_is_unclaimed(after),
    )

    // This points the proof of a start at the rows that it finds, all of which count as new.
    proved require if checks.have_passed() {
      every id: Text {
        if after.claims.row(id) is some(held) and before.claims.row(id) is none {
          held.machine_id == id
        }
      }
    }

    proved require if before.is_valid() and checks.have_passed() { after.is_valid() }
  }
}
