# Furniture Shipment Amendments

`amend` reassigns furniture sets when production slips or the carrier drops a container. It amends
the carrier's booking and then the customs broker's packing list, and reverses the first if the
second refuses. It prints each container's list, what each buyer will receive later, and whether
the shipment is ready.

## Running it
Build it, and try it against the demo's stand-in servers, which need Python 3:

    stet release -o out/amend
    python3 demo/servers.py out/amend --dry-run demo/shipment.json
    python3 demo/servers.py out/amend demo/shipment.json
    python3 demo/servers.py --broker-refuses out/amend demo/shipment.json

For real servers, set `CARRIER_URL`, `CARRIER_TOKEN`, `BROKER_URL` and `BROKER_TOKEN`, and run
`out/amend FILE`. With `--dry-run` it prints the plan and amends nothing.

| Exit code | Meaning |
|-|-|
| 0 | The shipment is ready, or a dry run printed its plan. |
| 1 | Not ready: a server refused, or the records have faults. The report says which. |
| 2 | The command line, a setting or the file is wrong. Nothing was amended. |
| 3 | A server or the journal couldn't be used. Nothing was amended. |
| 4 | Unfinished: one server may be amended and the other not. Run it again. |

It's always safe to run it again, even after a crash. It keeps a journal of unfinished amendments in
`$XDG_STATE_HOME/furniture-amendments`, or else `~/.local/state/furniture-amendments`. Runs for the
same booking that share that folder take turns.

## The shipment file
[demo/shipment.json](demo/shipment.json) is an example. It has:
- `booking`: the booking's reference, which both servers know it by.
- `products`: each product's cartons, with their `contents`, `kg` and `m3`.
- `sets`: every set that's on the booking or waiting for room, with its `id`, `buyer`, `product` and
  `due` date. When production slips, add the date when the set will be `ready`. If that's after the
  carrier's cutoff, the set goes later.

A dropped container needs no change to the file, since the carrier's booking shows it.

Sets get room in order of due date, and each stays in its container if it can. This is a quick
method, so rearranging by hand may sometimes fit one more.

## The servers
Both take a bearer token. The carrier's path is `/bookings/REFERENCE`, and the broker's is
`/packing-lists/REFERENCE`. A `GET` returns the record. The broker's has no `cutoff` or limits.

    {"version": 7, "cutoff": "2027-01-14", "containers": [
      {"number": "SGNU2000022", "sealed": false, "max_kg": 26000, "max_m3": 67, "cartons": [
        {"set": "T-2", "number": 1, "buyer": "Tuinhuis Visser", "contents": "table", "kg": 21, "m3": 0.4}]}]}

A `POST` to the path plus `/amendments` replaces the cartons of just the containers that it names.
The broker adds a container that it doesn't have, and may delete one that's emptied.

    {"version": 7, "containers": [{"number": "SGNU2000022", "cartons": []}]}

A server answers 409 if `version` isn't its current one, or else 422 if it refuses, with a reason in
`{"error": "…"}`. Otherwise it makes the whole amendment and answers 200. Every change raises the
version, including a seal and an amendment that names no container.

## What's proved
- A shipment is called ready only if, on the latest reading, each container has the same number of
  cartons at both servers. Each of the carrier's containers is then within both limits, and has all
  the cartons of every set that it has any of.
- No amendment or reversal names a container that's sealed in the records it was worked out from.
- A plan keeps each set whole and in just one container, within both limits, and leaves sealed
  containers as they are. It leaves no set behind that's made in time and would fit in an open
  container if the sets due later were taken out.
- The broker isn't asked after the carrier has refused or failed to confirm. A refusal by the broker
  always starts the reversal, which is only reported as done if the carrier accepted it.
- No amendment is sent before the journal is saved, and a dry run sends none.

**Only tested:** what a reversal restores, reading the file and the servers'
answers, and the report. The tests run the command against fake servers with lost and late replies,
kills, power cuts and two runs at once. A script runs it over real sockets on 40,000 sets in 1,000
containers, which takes about 4 seconds and 260 MB.
