// How a run ends: the last lines of its report, and its exit code.
import ./amending { Obstacle, Outcome }
import ./readiness { Fault }
import ./report { line }
import ./servers { Unreadable }
import ./standing { Standing }

pub const exit_ok: u8 = 0
pub const exit_not_ready: u8 = 1
pub const exit_bad_input: u8 = 2
pub const exit_not_started: u8 = 3
pub const exit_unfinished: u8 = 4

pub type Verdict =
  // A dry run has a plan.
  | only_a_plan
  // There's no plan until a person settles the faults.
  | blocked(List<Fault>, Standing?)
  // A server refused, or didn't confirm.
  | stopped(Outcome, List<Fault>, Standing?)
  // The rest are about the reading that follows once both servers have accepted.
  | unchecked(Unreadable)
  | plan_not_shown(List<Fault>)
  | faulty(List<Fault>)
  | ready(cartons: Int)

pub fn Verdict.exit_code(self) -> u8 {
  match self {
    :only_a_plan | :ready(_) => exit_ok
    :unchecked(_) | :plan_not_shown(_) => exit_unfinished
    :blocked(_, some(_)) | :stopped(_, _, some(_)) => exit_unfinished
    :stopped(outcome, _, none) if outcome.is_unfinished() or outcome.is_in_doubt() =>
      exit_unfinished
    :blocked(_, none) | :stopped(_, _, none) | :faulty(_) => exit_not_ready
  }
}

pub fn Verdict.text(self) -> Text {
  match self {
    :only_a_plan => "This is only a plan. Nothing was amended."
    :blocked(faults, amendment) =>
      not_ready("nothing was amended, since a person has to settle this first", faults, amendment)
    :stopped(outcome, faults, amendment) => {
      doubt = ". The broker may have made an earlier run's amendment. Run this again to check"
      not_ready(
        outcome_text(outcome) + if outcome.is_in_doubt() { doubt } else { "" },
        faults,
        amendment,
      )
    }
    :unchecked(unreadable) =>
      not_ready("{unreadable.message()}. Run this again to check the amendments", [])
    :plan_not_shown(faults) =>
      not_ready("the carrier doesn't show the plan. Run this again", faults)
    :faulty(faults) => not_ready("the records have faults", faults)
    :ready(cartons) =>
      "READY: the carrier and the broker both show {cartons.with_noun("carton", "cartons")}."
  }
}

fn not_ready(reason: Str, faults: [Fault], amendment: Standing? = none) -> Text {
  lines = line("NOT READY: {reason}.") + faults.map(fault => line("  - {fault.message()}")).join("")
  some(Standing { party, containers }) = amendment else return lines.trim_end()
  numbers = containers.join(", ")
  warning = line("AN EARLIER RUN'S AMENDMENT MAY STILL STAND at the {party.name}, in {numbers}.")
  "{lines.trim_end()}\n{warning.trim_end()}"
}

fn outcome_text(outcome: Outcome) -> Text {
  match outcome {
    :done => "both servers accepted the plan"
    :carrier_refused(reason) => "the carrier refused ({reason}), so nothing was amended"
    :broker_refused(reason, :reversed, _) =>
      "the broker refused ({reason}), so the carrier's amendment was reversed"
    :broker_refused(reason, :not_needed, _) =>
      "the broker refused ({reason}), so nothing was amended"
    :broker_refused(reason, :undone_by_plan, _) =>
      "the broker refused ({reason}), and the carrier is back to what it had before an earlier run"
    :broker_refused(reason, :not_reversed(obstacle), _) => {
      cause = obstacle_text(obstacle)
      "the broker refused ({reason}), and THE CARRIER'S AMENDMENT MAY STILL STAND: {cause}"
    }
    :unconfirmed(party, reason) =>
      "the {party.name} didn't confirm its amendment ({reason}). Run this again to finish"
  }
}

fn obstacle_text(obstacle: Obstacle) -> Text {
  match obstacle {
    :unreadable(unreadable) => unreadable.message()
    :changed_since => "someone else has changed the booking since"
    :sealed_since => "an amended container has been sealed since"
    :refused(reason) => "the carrier refused to reverse it ({reason})"
    :unconfirmed(reason) => "the carrier didn't confirm the reversal ({reason})"
    :stranded(containers, overwritten_at) => {
      record = if overwritten_at is :broker { "packing list" } else { "booking" }
      "someone else has changed the {record} since an earlier run amended {containers.join(", ")}"
    }
  }
}
