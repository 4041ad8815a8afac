#!/usr/bin/env python3
# Runs the built program, $PROGRAM, on the demo over real sockets: first with a broker that refuses, and then again.
# Then it pipes the file in.
import copy
import json
import os
import pathlib
import sys
import tempfile
import textwrap
import threading

project = pathlib.Path(__file__).resolve().parent.parent
sys.path.insert(0, str(project / "demo"))
import servers

demo = servers.demo_booking()


def amend(*arguments, **options):
    return demo.run([os.environ["PROGRAM"], *arguments], capture_output=True, encoding="utf-8", **options)


def sets_at(server):
    return {each["number"]: {carton["set"] for carton in each["cartons"]} for each in server.record["containers"]}


assert "usage" in amend("--help").stdout

original = copy.deepcopy(demo.carrier.record["containers"])
demo.broker.refuses = True
run = amend(servers.SHIPMENT_FILE)
assert run.returncode == 1 and "the carrier's amendment was reversed" in run.stdout, run
assert demo.carrier.record["containers"] == original and demo.carrier.record["version"] == 3

demo.broker.refuses = False
run = amend(servers.SHIPMENT_FILE)
assert run.returncode == 0 and run.stderr == "", run
expected = {"SGNU1000011": {"H-1", "H-2"}, "SGNU2000022": {"T-1", "T-2", "H-3"}}
assert sets_at(demo.carrier) == sets_at(demo.broker) == expected

# README.md shows this report.
assert textwrap.indent(run.stdout, "    ") in (project / "README.md").read_text(encoding="utf-8"), run

# A pipe can only be read once, whether or not it has a name.
cancelling = json.dumps({**json.loads(servers.SHIPMENT_FILE.read_bytes()), "cancelled": ["T-1"]})
run = amend("/dev/stdin", input=cancelling)
assert run.returncode == 0 and "Cancelled: T-1" in run.stdout, run

os.mkfifo("pipe")
threading.Thread(target=pathlib.Path("pipe").write_text, args=[cancelling], daemon=True).start()
run = amend("pipe")
assert run.returncode == 0 and "Cancelled: T-1" in run.stdout, run

# Standard input may also be a file, even one that's been deleted, as a shell's here-document is.
for make in tempfile.NamedTemporaryFile, tempfile.TemporaryFile:
    with make("w+", dir=".") as file:
        file.write(cancelling)
        file.seek(0)
        run = amend("/dev/stdin", stdin=file)
    assert run.returncode == 0 and "Cancelled: T-1" in run.stdout, run
