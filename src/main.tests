// These tests run the real main on a simulated machine.
import server/scenarios { CommandResult, run_command, write_file }

with scenarios

test "a file that's missing or wrong is reported" {
  scenarios.run(main, autostart: false, () => {
    expect run_command("shipment.json") == CommandResult {
      exit_code: 2,
      stderr: "amend: \"shipment.json\": no such file or folder\n",
    }

    write_file("shipment.json", `{"booking": "SGN1", "products": {}}`)
    run = run_command("shipment.json")
    expect run.exit_code == 2 and run.stderr.contains("sets")
  })
}
