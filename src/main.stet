// amend [--dry-run] FILE
//
// CARRIER_URL and BROKER_URL say where the two servers are, and CARRIER_TOKEN and BROKER_TOKEN are
// their tokens.
import cli
import error
import io
import json
import settings
import system
import ./amending { Outcome }
import ./journal { Journal, PastRuns }
import ./orders { Orders }
import ./plan
import ./readiness
import ./records { Booking, PackingList, Records, fulfills }
import ./report
import ./servers { Servers }
import ./standing
import ./verdict {
  Verdict, exit_bad_input, exit_not_ready, exit_not_started, exit_ok, exit_unfinished,
}

// Reassigns the furniture sets of one booking, and amends the carrier's booking and the broker's
// packing list to match. Needs CARRIER_URL, CARRIER_TOKEN, BROKER_URL and BROKER_TOKEN.
data Options {
  dry_run: Bool,   // print the plan, and amend nothing
  file: cli.File,  // the shipment file, in JSON
}

Options is cli.Cli { file as "FILE" }

// Every amendment goes through the two functions whose claims say what may be sent.
claim never uses network except [Servers.fetch, Servers.post]
claim never uses Servers.post except [Servers.amend]
claim never uses Servers.amend except [amending.carry_out]

fn main() -> u8 {
  // Nothing is sent if the command line asks for a dry run.
  claim before Servers.amend(_, _, _, _) {
    any cli.read<Options>(_, _, _, _, _) returned options { not options.dry_run }
  }

  options = cli.read<Options>("amend") catch e { return cli.report(e) }
  start(options) catch e {
    match e {
      io.Error(unread) => io.report(exit_bad_input, "amend: {unread}")
      json.Error(mistake) => io.report(exit_bad_input, "amend: {options.file}: {mistake}")
      orders.Mistake(mistake) => io.report(exit_bad_input, "amend: {options.file}: {mistake}")
      settings.Invalid(setting) => io.report(exit_bad_input, "amend: {setting}")
      error.Error(setting) => io.report(exit_bad_input, "amend: {setting}")
      servers.Unreadable(unreadable) =>
        complain(exit_not_started, "{unreadable.message()}; nothing was amended")
      journal.Unusable(unusable) =>
        complain(exit_not_started, "can't use the journal: {unusable.reason}; nothing was amended")
    }
  }
}

fn start(options: Options) -> u8 {
  // Unless the file is piped, a run goes by what's in it once the run has its turn.
  claim before amend(_, _, _) {
    io.read.calls.size == 2
      or any io.stat(_) returned stat { stat is some(it) and it.kind is not :file }
  }

  claim before io.read(_, _) { io.read never called or journal.open returned _ }
  claim before amend(wanted, _, _) {
    last io.read returned latest
      and last orders.parse(source) returned parsed
      and source == latest
      and identical(parsed, wanted)
      and last journal.open(reference) returned _
      and reference == wanted.booking
  }

  // The first reading finds any mistake without a wait, and says whose turn to wait for.
  path = options.file.path()
  is_piped = io.stat(path) is some(stat) and stat.kind is not :file
  source = io.read(path)
  first = orders.parse(source)
  api = servers.connect(first)
  if options.dry_run { return preview(first, api) }

  history = journal.open(first.booking)
  if is_piped { return amend(first, api, history) }

  latest = io.read(path)
  if latest == source { return amend(first, api, history) }

  wanted = orders.parse(latest)
  if wanted.booking != first.booking {
    fail orders.Mistake.other_booking(wanted.booking, first.booking)
  }

  amend(wanted, servers.connect(wanted), history)
}

fn preview(wanted: Orders, api: Servers) -> u8 {
  claim Servers.amend never called

  found = api.read()
  planned = plan.make(wanted, found) catch blocked {
    return announce("", :blocked(blocked.faults, none))
  }

  announce(report.shipment(wanted, Records { ..found, booking: planned }, found.list), :only_a_plan)
}

fn amend(wanted: Orders, api: Servers, history: Journal) -> u8 {
  // Success means ready, and ready is judged on the latest reading of both servers.
  claim if succeeds and result == exit_ok { announce_ready called }
  claim before announce_ready(_, _, shown) {
    last Servers.read returned latest and identical(latest, shown)
  }

  // What's carried out is the plan for this file and the records that were just read.
  claim before amending.carry_out(_, _, _, found, planned) {
    (last Servers.read returned latest and identical(latest, found))
      and last plan.make(file, shown) returned made
      and identical(file, wanted)
      and identical(shown, found)
      and identical(made, planned)
  }

  // It's given what the journal has, and that's only put back after a refusal that's finished.
  claim before amending.carry_out(_, _, past, _, _) {
    last Journal.read returned saved and saved == past
  }

  claim before Journal.put_back(_, past) {
    (last Journal.read returned saved and saved == past)
      and last amending.carry_out returned outcome
      and outcome is :carrier_refused(_)
        | :broker_refused(_, :reversed | :not_needed | :undone_by_plan, _)
  }

  // A plan is always carried out, and one that's done is always checked.
  claim plan.make failed or fails or amending.carry_out called
  claim after amending.carry_out(_, _, _, _, _) returned :done {
    last confirm(file, _, _, _) returned exit_code
      and identical(file, wanted)
      and succeeds
      and result == exit_code
  }

  claim before confirm(_, _, _, planned) {
    last plan.make returned made and identical(made, planned)
  }

  // A shipment is only called ready if the carrier shows that plan.
  claim before announce_ready(_, _, shown) {
    last plan.make returned planned and shown.shows(:carrier, planned.contents())
  }

  // If the carrier's amendment may still stand without the broker's, the exit code says so.
  claim every amending.carry_out(_, _, _, _, _) returned outcome {
    if outcome is :broker_refused(_, :not_reversed(_), _) | :unconfirmed(_, _) {
      succeeds and result == exit_unfinished
    }
  }

  // So it does if the broker refuses after an unfinished run, and then can't be read.
  claim every amending.carry_out(_, _, past, _, _) returned outcome {
    if outcome is :broker_refused(_, _, is_in_doubt)
        and (is_in_doubt
          or (Servers.read failed and past is :unfinished(entry) and entry.sent.size > 0)) {
      succeeds and result == exit_unfinished
    }
  }

  // A run that stops for a person, or that the carrier refuses, only exits with 1 after looking for
  // an earlier amendment. It goes by the journal, and by the latest reading that it could get.
  claim fails
    or result != exit_not_ready
    or amending.carry_out returned :done | :broker_refused(_, _, _)
    or last standing.find returned amendment and amendment is none

  claim before standing.find(past, shown) {
    shown.disputed().is_empty() or last Journal.read returned saved and saved == past
  }

  claim before standing.find(_, shown) {
    (last Servers.read returned latest and identical(latest, shown))
      or (Servers.read failed and any Servers.read(_) returned first { identical(first, shown) })
  }

  // If it finds one, the exit code says so.
  claim every standing.find(_, _) returned amendment {
    if amendment is not none { succeeds and result == exit_unfinished }
  }

  found = api.read()
  planned = plan.make(wanted, found) catch blocked {
    // If the servers agree, nothing can stand, and so a damaged journal needn't hide the faults.
    past = if found.disputed().is_empty() { PastRuns.finished } else { history.read() }
    return announce("", :blocked(blocked.faults, standing.find(past, found)))
  }

  past = history.read()
  outcome = amending.carry_out(api, history, past, found, planned)
  if outcome is :done { return confirm(wanted, api, found.list, planned) }
  if not outcome.is_unfinished() { history.put_back(past) }
  own_up(wanted, api, past, found, outcome)
}

// Reports a run that a server refused or didn't confirm. The records are read again, to show where
// they've been left.
fn own_up(
  wanted: Orders,
  api: Servers,
  past: PastRuns,
  take found: Records,
  take outcome: Outcome,
) -> u8 {
  (counts, faults, latest) = {
    shown = api.read()
    (report.carton_counts(shown), readiness.record_faults(wanted, shown), some(shown))
  } catch e {
    outcome.note_failed_reading(past)

    // The first reading is out of date once the carrier has been amended.
    first = if outcome is :carrier_refused(_) { some(found) } else { none }
    (report.no_counts(e.message()), [], first)
  }

  // If this run is unfinished itself, its verdict says so, and needn't blame an earlier one.
  amendment = if latest is some(shown) and not outcome.is_unfinished() {
    standing.find(past, shown)
  } else {
    none
  }

  announce(counts, :stopped(outcome, faults, amendment))
}

// Reads both records again, and reports what they show, since either may have changed meanwhile.
fn confirm(wanted: Orders, api: Servers, old_list: PackingList, planned: Booking) -> u8 {
  // Records that are ready, and that show the plan, are always called ready.
  claim Servers.read called
  claim every Servers.read(_) returned shown {
    if readiness.is_ready(wanted, shown) and shown.shows(:carrier, planned.contents()) {
      result == exit_ok
    }
  }

  // The later deliveries are worked out from what the carrier really has.
  claim before report.later_deliveries(file, booking) {
    identical(file, wanted)
      and last Servers.read returned shown
      and identical(booking, shown.booking)
  }

  // So are the cancellations.
  claim before report.cancellations(file, booking, _) {
    identical(file, wanted)
      and last Servers.read returned shown
      and identical(booking, shown.booking)
  }

  claim before announce_ready(_, _, _) {
    report.later_deliveries called and report.cancellations called
  }

  shown = api.read() catch e { return announce("", :unchecked(e)) }

  sections = report.shipment(wanted, shown, old_list) + report.carton_counts(shown)
  faults = readiness.faults(wanted, shown)
  if not fulfills(:carrier, shown.booking.contents(), planned.contents()) {
    announce(sections, :plan_not_shown(faults))
  } else if not faults.is_empty() {
    announce(sections, :faulty(faults))
  } else {
    announce_ready(sections, wanted, shown)
  }
}

fn announce_ready(sections: Str, wanted: Orders, shown: Records) -> u8 {
  proved require readiness.counts_are_identical(shown)
  proved require readiness.is_ready(wanted, shown)

  announce(sections, :ready(shown.booking.containers.sum(container => container.cartons.size)))
}

// Prints the report, and returns the exit code.
fn announce(sections: Str, ending: Verdict) -> u8 {
  Console.print(sections + ending.text())
  ending.exit_code()
}

fn complain(exit_code: u8, message: Str) -> u8 {
  io.report(exit_code, "amend: {system.unquoted_line(message)}")
}
