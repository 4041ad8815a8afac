// amend FILE
import cli
import io
import ./orders

// Reassigns the furniture sets of one booking.
data Options { file: cli.File }

Options is cli.Cli { file as "FILE" }

fn main() -> u8 {
  options = cli.read<Options>("amend") catch e { return cli.report(e) }
  source = io.read(options.file.path()) catch e { return io.report(2, "amend: {e}") }
  wanted = orders.parse(source) catch e { return io.report(2, "amend: {options.file}: {e}") }
  Console.print("Booking {wanted.booking}: {wanted.sets.size.with_noun("set", "sets")}")
  0
}
