# Furniture Shipment Amendments

This command is for an exporter who ships garden furniture in sets, each packed in several cartons.
When production slips or the carrier drops a container, it works out which sets should go in the
containers that are left. It amends the carrier's booking and then the customs broker's packing
list, and reverses the first if the second refuses. Its report says what's in each container, what
each buyer will receive later, and whether the shipment is ready.

## An example
The demo has stand-ins for both servers, which need Python 3 and start afresh each time. Its booking
had three containers. SGNU1000011 is already sealed, and the carrier has just dropped SGNU3000033.
Set T-3 won't be made in time. From this folder, build the command and run it:

    stet build
    python3 demo/servers.py tmp/main demo/shipment.json

It moves the dropped container's sets into SGNU2000022, in place of T-3 and two sets that are due
later, and prints this report:

    Booking SGN270114, cutoff 2027-01-14

    SGNU1000011 (sealed): 8 cartons, 337 of 500 kg, 5 of 6 m3
      Set  Buyer              Product        Due         Cartons     kg   m3
      H-1  Hagen Gartenmöbel  Hội An dining  2027-02-22        4  168.5  2.5
      H-2  Hagen Gartenmöbel  Hội An dining  2027-02-22        4  168.5  2.5

    SGNU2000022: 8 cartons, 238.5 of 500 kg, 4.5 of 6 m3
      Set  Buyer              Product        Due         Cartons     kg   m3
      T-1  Tuinhuis Visser    Hội An dining  2027-03-01        4  168.5  2.5  from SGNU3000033
      T-2  Tuinhuis Visser    Đà Lạt bistro  2027-03-01        2     35    1  from SGNU3000033
      H-3  Hagen Gartenmöbel  Đà Lạt bistro  2027-03-15        2     35    1  from SGNU3000033

    Hagen Gartenmöbel will receive 1 set later
      Set  Product        Due         Cartons  Reason
      H-4  Hội An dining  2027-04-05        4  no room

    Tuinhuis Visser will receive 2 sets later
      Set  Product        Due         Cartons  Reason
      T-3  Đà Lạt bistro  2027-03-01        2  not made until 2027-01-25
      T-4  Hội An dining  2027-03-22        4  no room

    Carton counts
      Container    Carrier  Broker
      SGNU1000011        8       8
      SGNU2000022        8       8
      Total             16      16

    READY: the carrier and the broker both show 16 cartons.

To see the plan without amending anything, or to see a reversal, run one of these:

    python3 demo/servers.py tmp/main --dry-run demo/shipment.json
    python3 demo/servers.py --broker-refuses tmp/main demo/shipment.json

## Running it against real servers
Make a release with `stet release -o out/amend`. Set `CARRIER_URL`, `CARRIER_TOKEN`, `BROKER_URL`
and `BROKER_TOKEN`, write a shipment file, and run `out/amend FILE`. It's always safe to run it
again, even after a crash.

| Exit code | Meaning |
|-|-|
| 0 | The shipment is ready, or a dry run printed its plan. |
| 1 | The shipment isn't ready, because a server refused or the records have faults. The report says which. |
| 2 | The command line, a setting or the file is wrong. Nothing was amended. |
| 3 | A server, or the command's journal of unfinished runs, couldn't be used. Nothing was amended. |
| 4 | This run or an earlier one is unfinished, and may have amended one server and not the other. Settle any faults that the report names, and run it again. |

## The shipment file
[demo/shipment.json](demo/shipment.json) is an example. Every file has these three parts:
- `booking` is the reference that both servers know the booking by.
- `products` gives each product's cartons, with their `contents`, `kg` and `m3`. In open containers,
  these figures replace the servers'.
- `sets` lists every set that's on the booking or waiting for room, with its `id`, `buyer`,
  `product` and `due` date. The run stops if a server shows a set that isn't here.

When production slips, add the date when the set will be `ready`. If that's after the carrier's
cutoff, the set goes later. A dropped container needs no change to the file, since the carrier's
booking shows it.

Three more parts are optional:
- `ports` gives the port of each buyer who has a set. It's needed if the carrier's containers have
  ports.
- `reroute` gives some open containers a new port, which has to be a buyer's.
- `cancelled` lists the ids of the sets that their buyers have cancelled, in any order.

They look like this. Port names and ids are compared exactly, and can't be blank.

    "ports": {"Hagen Gartenmöbel": "Hamburg", "Tuinhuis Visser": "Rotterdam"},
    "reroute": {"SGNU2000022": "Rotterdam"},
    "cancelled": ["H-4", "T-3"]

## How the sets are placed
At each port, sets get room in order of due date, and each stays in its container if it can. A set
that was aboard doesn't wait if it could stay by sending one newcomer to its container to another
that has room, unless a set that's due earlier would have a right to that room. This is a quick
method, so rearranging by hand may sometimes fit one more.

### Ports
A container goes to the port that `reroute` gives it, or else to the carrier's, so deleting a
reroute doesn't undo it. Each port is planned by itself, and a set in an open container for another
port comes out. The run stops, and amends nothing, if only one of the file and the carrier has
ports, if the carrier has one for only some containers, or if a reroute names a container that isn't
booked or would turn a sealed one.

The command doesn't guess about two ports that differ only in letter case, or in spaces at either
end. A file with two such in `ports` is refused. If an open container would go to such a spelling of
one in `ports`, the run stops, and amends nothing. Reroute it to the file's spelling, or give the
file the carrier's.

### Cancellations
A cancelled set keeps its line in `sets`. It comes off both servers' lists, its room goes to the
other sets, and it isn't promised for later. The report says which container the broker's list had
it in, if any. Take its id out of `cancelled`, and it waits for room like any other. Once neither
server shows it, it can be deleted from the file. One that's already in a sealed container can't
come off, so it ships, and the report has a warning in place of its line.

    Cancelled: H-4 for Hagen Gartenmöbel, taken off SGNU2000022.
    Warning: SGNU1000011 is sealed, and the file cancels H-2, which will ship anyway.

### Sealed containers
A sealed container is never amended. The run stops for a person, and amends nothing, if the servers
differ about one, if it holds only part of a set, or if it's over a limit by the servers' figures or
by the file's. If the file otherwise gives a sealed set another buyer, other cartons or another
port, the set sails as it was sealed, and the report has a warning. Sealed sets that were packed
differently from the rest can be given a product of their own, with the cartons that they really
have.

## Unfinished runs
The command keeps a journal of unfinished amendments in `$XDG_STATE_HOME/furniture-amendments`, or
else in `~/.local/state/furniture-amendments`. The next run uses it to finish the job. If the broker
refuses that run, the reversal also undoes any unfinished runs that the broker hasn't taken.

Once someone else has changed, at the broker, a container that an unfinished run's amendment names,
the command can't tell whether the broker took that amendment. So it undoes only this run, names the
containers where the amendment may still stand, and exits with 4. It's the same after someone else's
change at the carrier. If the broker refuses after an unfinished run, and then can't be read, the
reversal goes ahead, but the exit code is 4.

Runs for the same booking that share the journal's folder take turns, and each goes by the file as
it is when its turn comes. If that's now wrong, or is for another booking, the run exits with 2. A
piped file is only read once, at the start.

## Known limits
- "Taken off" and the "from" marks are lost if the run that amended the broker was unfinished.
- A reversal puts a cancelled set back at the carrier.
- A reversal can miss a new seal at the broker while the broker can't be read.
- A damaged journal stops a run with exit code 3. Only a dry run does without the journal, or a run
  that stops for a person while the servers agree about every booked container.
- A journal goes by its folder and the booking's reference. So a colleague's run doesn't see yours,
  and a trial against other servers can clear it.
- A reversed amendment can still be blamed after someone else's change at the carrier.
- A sealed set that the file says isn't made ships with no warning.
- A carton's other fields, such as an HS code, vanish from each container that's amended.

## The servers
Both take a bearer token. The carrier's path is `/bookings/REFERENCE`, and the broker's is
`/packing-lists/REFERENCE`. A `GET` returns the record. The broker's has no `cutoff` or limits.
Either may give a container a `port`.

    {"version": 7, "cutoff": "2027-01-14", "containers": [
      {"number": "SGNU2000022", "sealed": false, "max_kg": 26000, "max_m3": 67, "cartons": [
        {"set": "T-2", "number": 1, "buyer": "Tuinhuis Visser", "contents": "table", "kg": 21, "m3": 0.4}]}]}

A `POST` to the path plus `/amendments` replaces the cartons of just the containers that it names.
The broker adds a container that it doesn't have, and may delete one that's emptied. An amendment
may give `port` beside `cartons`, and otherwise leaves it unchanged.

    {"version": 7, "containers": [{"number": "SGNU2000022", "cartons": []}]}

A server answers 409 if `version` isn't its current one, or else 422 if it refuses, with a reason in
`{"error": "…"}`. Otherwise it makes the whole amendment and answers 200. Every change raises the
version, including a seal and an amendment that names no container.

A change only counts as made once the server's record shows it, whatever the server answered.
An amendment that keeps getting 429, or no connection, counts as refused. One that keeps getting 503
or another 5xx may have been made, so nothing is reversed, and the exit code is 4.

## What's proved
`stet prove --list-claims` prints the claims themselves. They're about runs that don't crash, and
about the records as the servers gave them. Nothing proves that a server does what it says. A
container's contents are its cartons and its port, but the servers needn't agree on the port of one
that's empty at both.

**The file**
- If the file is accepted, each line of `sets` becomes one set, with its buyer's port. A set is
  cancelled just if `cancelled` has its id, and a file that cancels an unknown id is refused.
- An accepted file has just one spelling of each port.
- Unless the file is piped, a run reads it again once it has its turn, and goes by that reading. It
  only goes on if that's for the booking whose turn it has.

**The plan**
- There's a plan unless the servers differ about a sealed container, a sealed container breaks a
  limit (by the servers' figures or by the file's) or has a set that's incomplete or sealed in
  twice, a server shows a set that the file doesn't have, or the ports, their spellings or the
  reroutes stop the run as described above. In those cases there's none.
- A plan keeps each set whole and in just one container, within both limits. Sealed containers stay
  as they are. Open ones get only sets that are made in time, aren't cancelled and are for their
  port, with the file's cartons.
- A plan sends each container to the port that the file reroutes it to, or else to the carrier's.
- No set that's made in time, and isn't cancelled, is left behind if it would fit in an open
  container for its port once the sets due later were taken out of that container. The packing
  needn't be the best possible.

**The sets that are picked for the report**
- The later deliveries have just the sets that are neither aboard nor cancelled. Each is there once,
  under its own buyer.
- In a ready shipment, each set has just one place: a container, the later deliveries or the
  cancellations.

**Ready**
- After both servers have accepted, the shipment is called ready if, and only if, the latest reading
  shows all of this. The carrier has the plan. Each container has the same cartons at both servers,
  and so the same count, and each loaded one has the same port. Each set aboard is whole and in just
  one container. Unless it's sealed in, it's made in time and isn't cancelled, and that container
  goes to its port. Each container is within both limits, by the servers' figures and by the file's.
  No port or reroute would stop a run, and something is aboard.
- Records that are ready never block a plan.

**The amendments**
- Each server is sent just the changes that take it from what was read to the plan, with the version
  that was read. Changes only count as accepted if a new reading shows them. The broker isn't asked
  after the carrier has refused or failed to confirm.
- No amendment or reversal names a container that's sealed in the records it was worked out from.
  For a reversal, those are a new reading of the carrier and the run's first reading of the broker.
  If the broker shows a newer seal after its refusal, a reversal gives that container only what was
  sealed in. If the broker can't be read just then, the reversal goes ahead.
- A dry run sends no amendment. Any other run saves the journal before it sends one.

**The reversal**
- If the broker refuses, and the plan isn't what the carrier had at first, a reversal is sent. The
  exceptions are that the booking can't be read, someone else has changed its contents, or a
  container that would change is sealed.
- It gives each container that's still booked the cartons and the port that this run found there. An
  empty container that has since lost its port isn't given one back.
- If the run found an unfinished run's plan at the carrier, the reversal may go back further. That
  depends on the containers that those runs named, as the broker has them after its refusal, or at
  the start of the run if it can't be read. If they're as in an unfinished plan, it goes back to
  that plan. If they're as the journal says that they were, it goes back to before those runs.
  Otherwise it undoes only this run. This covers a journal that's been edited to have a container
  twice in its `original`, but not one with a container twice in a plan or in the broker's list.
- A container that this run found on the booking is only reversed to the port that it had then, or
  to one that the journal has from an earlier run's reading of the carrier. So a reversal never goes
  back to a plan with any other.
- If an earlier run is unfinished, and the broker refuses and then can't be read, the exit code is
  4.
- It only counts as made if the carrier's record shows it. If it's needed and isn't made, the exit
  code is 4.
- If a server's last answer to an amendment is a 5xx, it hasn't refused.
- A refusal only counts as having amended nothing if all that this run sent was refused or empty.

**After an unfinished run, going by what the journal says**
- A run that the carrier refuses doesn't exit with 1 while an earlier amendment may stand at the
  carrier. That means that the journal has an amendment of a booked container, the carrier doesn't
  have it back as it was, and the servers differ about it.
- The containers that are picked for the warning of an earlier amendment are booked, and the servers
  differ about them.

Three more rules are checked on every run: a record lists no container twice, each weight and volume
is in range, and each set has cartons, which all bear its id.

## What's only tested
- **The file.** A good file is accepted. One that cancels a set twice, or reroutes a container to no
  buyer's port, is refused. The right names count as spellings of the same port.
- **The plan.** Sets that are due on the same day get room in the right order. Sets stay where they
  are if they can, and none is taken off for a newcomer that has room elsewhere. Each port gets the
  plan that it would get alone. Adding later sets never makes the earlier days do worse, though it
  can swap one earlier set for another that's due on the same day.
- **The report.** Its words and layout are right, and so are the warnings about sealed sets and the
  container that a set was taken off. A dry run's report shows the plan.
- **The servers.** The HTTP calls and their JSON are as described above, and the right answers below
  500 count as refusals. An amendment is seen to have been made even if its reply was lost. The
  broker's ports are ignored just if neither the file nor the carrier has any.
- **Unfinished runs.** Nothing that takes more than one run is proved. The tests show that the
  journal is read back as it was written, keeps the right containers and list, and lasts until a run
  finishes. A run that stops for a person, or that the broker refuses, doesn't exit with 1 while an
  earlier amendment may stand. One that stands at the broker, or after someone else's change, is
  noticed. Apart from the known limit above, our amendment is only blamed if it's the cause. A run
  goes by its first reading of the servers only if a second fails.

The tests run the command against fake servers with lost and late replies, seals in the middle of a
run, kills, power cuts and several runs at once. They check generated shipments against a plain
model of the rules. On generated histories of several runs, with other people's changes in between,
they check that no exit code 1 hides an amendment of ours, and that no reversal undoes what the
broker took.

A script runs the command over real sockets on 40,000 sets in 1,000 containers, which takes under 10
seconds and 400 MB. A refusal after an unfinished run of that size takes about 500 MB. Planning
takes longer the more due dates there are: 30 seconds for that many sets on 365 dates, and a tenth
of a second for 2,000 sets on 180.

## Changing it
[NOTES.md](NOTES.md) has the rules that must always hold, and the finer ones that aren't given here.
A change has to pass `stet prove --thorough`, and then `stet test --thorough --scripts`.

In src/, main.stet takes a run through these steps:
1. orders.stet reads the file, and servers.stet reads the two records of records.stet.
2. readiness.stet finds their faults, and plan.stet makes a plan with packing.stet.
3. amending.stet sends it, once journal.stet has saved it. If the broker refuses, reversal.stet
   decides how far back to go.
4. If the run has stopped, standing.stet looks for an earlier amendment that may still stand.
5. report.stet lays out the lists, and verdict.stet gives the last lines and the exit code.

Each module's tests are beside it. The tests of whole runs are in src/main.tests and, by subject, in
src/runs/. The plain model is src/model.tests.
