// amend FILE
//
// CARRIER_URL and BROKER_URL say where the two servers are, and CARRIER_TOKEN and BROKER_TOKEN are
// their tokens.
import cli
import io
import system
import ./orders { Orders }
import ./plan
import ./records { Records }
import ./report
import ./servers { Servers }

// Reassigns the furniture sets of one booking.
data Options { file: cli.File }

Options is cli.Cli { file as "FILE" }

const exit_ok: u8 = 0
const exit_not_ready: u8 = 1
const exit_bad_input: u8 = 2
const exit_not_started: u8 = 3

fn main() -> u8 {
  options = cli.read<Options>("amend") catch e { return cli.report(e) }
  source = io.read(options.file.path()) catch e { return io.report(exit_bad_input, "amend: {e}") }
  wanted = orders.parse(source) catch e {
    return io.report(exit_bad_input, "amend: {options.file}: {e}")
  }

  api = servers.connect(wanted.booking) catch e { return io.report(exit_bad_input, "amend: {e}") }

  preview(wanted, api) catch e {
    match e {
      servers.Unreadable(unreadable) =>
        complain(exit_not_started, "{unreadable.message()}; nothing was amended")
      plan.Blocked(blocked) => {
        Console.print(
          report.not_ready(
            "nothing was amended, since a person has to settle this first",
            blocked.faults,
          )
        )
        exit_not_ready
      }
    }
  }
}

fn preview(wanted: Orders, api: Servers) -> u8 {
  found = api.read()
  planned = plan.make(wanted, found)
  Console.print(
    report.container_lists(wanted, Records { ..found, booking: planned }, found.booking)
      + report.later_deliveries(wanted, planned)
      + "This is only a plan. Nothing was amended."
  )
  exit_ok
}

fn complain(exit_code: u8, message: Str) -> u8 {
  io.report(exit_code, "amend: {system.unquoted_line(message)}")
}
