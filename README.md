# Furniture Shipment Amendments

`amend` reassigns furniture sets when production slips or the carrier drops a container. It amends
the carrier's booking and then the customs broker's packing list, and reverses the first if the
second refuses. It prints each container's list, what each buyer will receive later, which sets are
cancelled, and whether the shipment is ready.

## Running it
Build it, and try it against the demo's stand-in servers, which need Python 3:

    stet release -o out/amend
    python3 demo/servers.py out/amend --dry-run demo/shipment.json
    python3 demo/servers.py out/amend demo/shipment.json
    python3 demo/servers.py --broker-refuses out/amend demo/shipment.json

For real servers, set `CARRIER_URL`, `CARRIER_TOKEN`, `BROKER_URL` and `BROKER_TOKEN`, and run
`out/amend FILE`. With `--dry-run` it prints the plan and amends nothing.

| Exit code | Meaning |
|-|-|
| 0 | The shipment is ready, or a dry run printed its plan. |
| 1 | Not ready: a server refused, or the records have faults. The report says which. |
| 2 | The command line, a setting or the file is wrong. Nothing was amended. |
| 3 | A server or the journal couldn't be used. Nothing was amended. |
| 4 | Unfinished: this run or an earlier one may have amended one server and not the other. Settle any faults that the report names, and run it again. |

It's always safe to run it again, even after a crash. It keeps a journal of unfinished amendments in
`$XDG_STATE_HOME/furniture-amendments`, or else `~/.local/state/furniture-amendments`. Runs for the
same booking that share that folder take turns, and each goes by the file as it is when its turn
comes. If that's now wrong, or is for another booking, the run exits with 2. A piped file is only
read once, at the start.

If the broker refuses, the reversal also undoes any unfinished runs that the broker hasn't taken.
There's a limit to that. Once someone else has changed, at the broker, a container that an
unfinished run's amendment names, the command can't tell whether the broker took that amendment. So
it undoes only this run, even if the broker never did, names the containers where the amendment may
still stand, and exits with 4. It's the same after someone else's change at the carrier. If the
broker refuses after an unfinished run, and then can't be read, the reversal goes ahead, but the
exit code is 4. Run it again.

## The shipment file
[demo/shipment.json](demo/shipment.json) is an example. It has:
- `booking`: the booking's reference, which both servers know it by.
- `products`: each product's cartons, with their `contents`, `kg` and `m3`.
- `sets`: every set that's on the booking or waiting for room, with its `id`, `buyer`, `product` and
  `due` date. When production slips, add the date when the set will be `ready`. If that's after the
  carrier's cutoff, the set goes later.
- `ports`, if the carrier's containers have them: the port of each buyer who has a set.
- `reroute`, if you want it: a new port for some open containers, which has to be a buyer's.
- `cancelled`, if you want it: the ids of the sets that their buyers have cancelled, in any order.

Those three look like this. Port names and ids are compared exactly, and can't be blank.

    "ports": {"Hagen Gartenmöbel": "Hamburg", "Tuinhuis Visser": "Rotterdam"},
    "reroute": {"SGNU2000022": "Rotterdam"},
    "cancelled": ["H-4", "T-3"]

A container goes to the port that `reroute` gives it, or else to the carrier's, so deleting a
reroute doesn't undo it. Each port is planned by itself, and a set in an open container for another
port comes out. The run stops, and amends nothing, if only one of the file and the carrier has
ports, if the carrier has one for only some containers, or if a reroute names a container that isn't
booked or would turn a sealed one.

The command doesn't guess about two ports that differ only in letter case, or in spaces at either
end. A file with two such in `ports` is refused. If an open container would go to such a spelling of
one in `ports`, the run stops, and amends nothing. Reroute it to the file's spelling, or give the
file the carrier's.

A cancelled set keeps its line in `sets`. It comes off both servers' lists, its room goes to the
other sets, and it isn't promised for later. The report says which container the broker's list had
it in, if any. Take its id out of `cancelled`, and it waits for room like any other. Once neither
server shows it, it can be deleted from the file. One that's already in a sealed container can't
come off, so it ships, and the report has a warning in place of its line.

    Cancelled: H-4 for Hagen Gartenmöbel, taken off SGNU2000022.
    Warning: SGNU1000011 is sealed, and the file cancels H-2, which will ship anyway.

If the file's cartons for the sets in a sealed container add up to more than either of its limits,
the run stops, and amends nothing. If the file otherwise gives a sealed set another buyer, other
cartons or another port, the set sails as it was sealed, and the report has a warning. Sealed sets
that were packed differently from the rest can be given a product of their own, with the cartons
that they really have.

A dropped container needs no change to the file, since the carrier's booking shows it.

At each port, sets get room in order of due date, and each stays in its container if it can. A set
that was aboard doesn't wait if it could stay by sending one newcomer to its container to another
that has room, unless a set that's due earlier would have a right to that room. This is a quick
method, so rearranging by hand may sometimes fit one more.

## The servers
Both take a bearer token. The carrier's path is `/bookings/REFERENCE`, and the broker's is
`/packing-lists/REFERENCE`. A `GET` returns the record. The broker's has no `cutoff` or limits.
Either may give a container a `port`.

    {"version": 7, "cutoff": "2027-01-14", "containers": [
      {"number": "SGNU2000022", "sealed": false, "max_kg": 26000, "max_m3": 67, "cartons": [
        {"set": "T-2", "number": 1, "buyer": "Tuinhuis Visser", "contents": "table", "kg": 21, "m3": 0.4}]}]}

A `POST` to the path plus `/amendments` replaces the cartons of just the containers that it names.
The broker adds a container that it doesn't have, and may delete one that's emptied. An amendment
may give `port` beside `cartons`, and otherwise leaves it unchanged.

    {"version": 7, "containers": [{"number": "SGNU2000022", "cartons": []}]}

A server answers 409 if `version` isn't its current one, or else 422 if it refuses, with a reason in
`{"error": "…"}`. Otherwise it makes the whole amendment and answers 200. Every change raises the
version, including a seal and an amendment that names no container.

A change only counts as made once the server's record shows it, whatever the server answered.
An amendment that keeps getting 429, or no connection, counts as refused. One that keeps getting 503
or another 5xx may have been made, so nothing is reversed, and the exit code is 4.

## What's proved
`stet prove --list-claims` prints the claims themselves. They're about runs that don't crash, and
about the records as the servers gave them. Nothing proves that a server does what it says. A
container's contents are its cartons and its port, but the servers needn't agree on the port of one
that's empty at both.

**The file**
- If the file is accepted, each line of `sets` becomes one set, with its buyer's port. A set is
  cancelled just if `cancelled` has its id, and a file that cancels an unknown id is refused. That a
  good file is accepted is only tested.
- An accepted file has just one spelling of each port. Which names count as spellings of the same
  port is only tested.
- Unless the file is piped, a run reads it again once it has its turn, and goes by that reading. It
  only goes on if that's for the booking whose turn it has.

**The plan**
- There's a plan unless the servers differ about a sealed container, a sealed container breaks a
  limit (by the servers' figures or by the file's) or has a set that's incomplete or sealed in
  twice, a server shows a set that the file doesn't have, or the ports, their spellings or the
  reroutes stop the run as described above. In those cases there's none.
- A plan keeps each set whole and in just one container, within both limits. Sealed containers stay
  as they are. Open ones get only sets that are made in time, aren't cancelled and are for their
  port, with the file's cartons.
- A plan sends each container to the port that the file reroutes it to, or else to the carrier's.
- No set that's made in time, and isn't cancelled, is left behind if it would fit in an open
  container for its port once the sets due later were taken out of that container. The packing
  needn't be the best possible. That adding later sets never makes the earlier days do worse is only
  tested, and it can swap one earlier set for another that's due on the same day.

**The report**
- The later deliveries have just the sets that are neither aboard nor cancelled. Each is there once,
  under its own buyer.
- In a ready shipment, each set has just one place: a container, the later deliveries or the
  cancellations.
- Those two rules are about which sets are picked. Printing them is only tested, and so are where a
  set was taken off and that a dry run's report shows the plan.

**Ready**
- After both servers have accepted, the shipment is called ready if, and only if, the latest reading
  shows all of this. The carrier has the plan. Each container has the same cartons at both servers,
  and so the same count, and each loaded one has the same port. Each set aboard is whole and in just
  one container. Unless it's sealed in, it's made in time and isn't cancelled, and that container
  goes to its port. Each container is within both limits, by the servers' figures and by the file's.
  No port or reroute would stop a run, and something is aboard.
- Records that are ready never block a plan.

**The amendments**
- Each server is sent just the changes that take it from what was read to the plan, with the version
  that was read. Changes only count as accepted if a new reading shows them. The broker isn't asked
  after the carrier has refused or failed to confirm.
- No amendment or reversal names a container that's sealed in the records it was worked out from.
  For a reversal, those are a new reading of the carrier and the run's first reading of the broker.
  If the broker shows a newer seal after its refusal, a reversal gives that container only what was
  sealed in. If the broker can't be read just then, the reversal goes ahead.
- A dry run sends no amendment. Any other run saves the journal before it sends one.

**The reversal**
- If the broker refuses, and the plan isn't what the carrier had at first, a reversal is sent. The
  exceptions are that the booking can't be read, someone else has changed its contents, or a
  container that would change is sealed.
- It gives each container that's still booked the cartons and the port that this run found there. An
  empty container that has since lost its port isn't given one back.
- If the run found an unfinished run's plan at the carrier, the reversal may go back further. That
  depends on the containers that those runs named, as the broker has them after its refusal, or at
  the start of the run if it can't be read. If they're as in an unfinished plan, it goes back to
  that plan. If they're as the journal says that they were, it goes back to before those runs.
  Otherwise it undoes only this run. This leaves out a journal that's been edited to have a
  container twice in one list.
- A container that this run found on the booking is only reversed to the port that it had then, or
  to one that the journal has from an earlier run's reading of the carrier. So a reversal never goes
  back to a plan with any other.
- If an earlier run is unfinished, and the broker refuses and then can't be read, the exit code is
  4.
- It only counts as made if the carrier's record shows it. If it's needed and isn't made, the exit
  code is 4.
- If a server's last answer to an amendment is a 5xx, it hasn't refused.
- A refusal only counts as having amended nothing if all that this run sent was refused or empty.

**After an unfinished run**
- A run that the carrier refuses doesn't exit with 1 while an earlier amendment may stand at the
  carrier. That means that the journal has an amendment of a booked container, the carrier doesn't
  have it back as it was, and the servers differ about it.
- The same rule is only tested for a run that stops for a person or that the broker refuses. So is
  noticing an amendment that stands at the broker.
- The warning of an earlier amendment names only booked containers that the servers differ about.
  That our amendment is the cause is only tested.
- The rules on unfinished runs rely on the journal. That it's written and read back correctly, keeps
  the right containers and list, and lasts until a run finishes is only tested. So are noticing that
  someone else's change has left an earlier amendment standing, and going by a run's first reading
  of the servers only if a second fails.

**Checked on every run:** a record lists no container twice, each weight and volume is in range, and
each set has cartons, which all bear its id.

**Only tested:** the HTTP calls and their JSON, which other answers count as a refusal, seeing that
an amendment was made although its reply was lost, the report's words and layout, the warnings about
sealed sets, the order among sets that are due on the same day, that sets stay where they are if
they can, that none is taken off for a newcomer that has room elsewhere, that each port gets the
plan that it would get alone, that a reroute is to some buyer's port, that no set is cancelled
twice, that the broker's ports are ignored just if neither the file nor the carrier has any, and all
that takes more than one run.

The tests run the command against fake servers with lost and late replies, seals in the middle of a
run, kills, power cuts and several runs at once, with edits to the file while they wait. They also
run it on generated shipments, with mixed sets, containers, ports and cancellations and servers that
disagree, and check the result against a plain model of the rules. Generated histories of four runs,
with other people's changes in between, check that no exit code 1 hides an amendment of ours, and
that no reversal undoes what the broker took. A script runs it over real sockets on 40,000 sets in
1,000 containers: plain, with ports and with cancellations. Each of those takes under 10 seconds and
400 MB. A refusal after an unfinished run of that size takes 550 MB. Planning takes longer the more
due dates there are: 30 seconds for that many sets on 365 dates, and a tenth of a second for 2,000
sets on 180.
