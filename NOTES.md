# Notes

## Rules that must always hold
1. A table never travels without its chairs: all of a set's cartons are in one container.
2. No container is loaded past its weight limit or its volume limit. A shipment is never called
   ready while one is over a limit, by the servers' figures or by the file's.
3. A sealed container's contents, which are its cartons and its port, are never amended, at either
   server. One server's record may still be brought into line with a seal that the other makes
   during the run, but it only ever gets what was sealed in.
4. A shipment is called ready only when both servers show identical carton counts, and the same port
   for each loaded container.
5. If the broker refuses, the carrier's amendment is reversed, ports and all, or else I'm told that
   it wasn't. A reversal never knowingly undoes what the broker has taken.
6. No set is forgotten: a ready shipment's report has each set of the file in just one of a
   container's list, the later deliveries and the cancellations.
7. No set is left behind for the sake of one that's due later at the same port, unless that one is
   already sealed in.
8. Dry runs aside, a run that stops for a person or is refused never exits with 1 while an earlier
   run's amendment leaves the servers apart, or while it's in doubt whether its reversal undid what
   the broker has taken.
9. No set is planned into an open container for another port than its buyer's, and a shipment is
   never called ready with one there. But no set comes off just for a port's letter case or outer
   spaces.
10. No container is rerouted unasked. A reversal only gives a container a port that the carrier has
    shown for it.
11. A set that the file cancels when a run's turn comes is never given room, and is never promised
    for later. A shipment is never called ready with one in an open container.

## Other rules
These are the ones that neither SPEC.md nor README.md gives.

### The file
- Weights and volumes have at most three decimal places, and are above 0 and at most 1,000,000.
- A set that's ready on the day of the cutoff is in time. Today's date plays no part.
- A cancelled set's line is checked like any other, so its buyer still needs a port.
- A file that's wrong when a run starts is refused without a wait, and a dry run never waits. An
  edit made after a run's turn has come is left for the next run.

### Packing
- Among sets that are due on the same day, one that's in an open container for its own port comes
  first, then the bulkiest, then the heaviest, and then the first in the file. A set that's due
  later may fill a gap that an earlier one is too large for.
- A set that's aboard isn't moved to make room for another. So two half-full containers can sail
  while a set that needs a whole one is left behind with "no room".
- A set that has to move avoids pushing a later one out of its container, but only where that costs
  no earlier set its room, going by how many wait on each day, earliest first.
- A newcomer makes way for a set that was aboard after the sets that are due on that set's day have
  had their turn, and before any that are due later. A waiting set that's due earlier only prevents
  that if it would have a right to the room, and they don't both fit.

### Ports
- `ports` may have a buyer who has no set, and a container may be rerouted to that buyer's port.
- In telling spellings apart, ß is ss, Turkish İ and ı are i, and it doesn't matter how an accent is
  encoded. But the accent counts, so Malmo and Malmö are two ports. Another spelling stops a run
  even if its container is empty.
- Rerouting a container that stays empty amends only the carrier, and a reversal turns it back.
- If neither the file nor the carrier has any port, no amendment gives one. A server's blank port
  counts as none, and so does one of the broker's that isn't text.

### Seals
- A container is sealed if either server says so. So one that's sealed at the broker, and that the
  carrier has dropped, stops the run, since its cartons can't be moved. The servers needn't agree on
  the port of a sealed container that's empty at both.
- A sealed container's load by the file is all the cartons that the file gives its sets. Exactly at
  a limit is fine, and if the servers' figures are over too, only theirs are reported. A sealed set
  with another number of cartons than the file gives it stops the run.
- A seal that's made during a run comes before its reversal. If the carrier seals an amended
  container, the broker still gets its amendment, and if it refuses, nothing is reversed. If the
  broker seals one, the carrier is only reversed if that gives it what was sealed in. The run says
  so if nothing is reversed. A later run doesn't change the container back: it finds that the
  servers differ about a sealed container, and stops.

### Refusals and reversals
- A broker that certainly didn't take an amendment has refused it, as with any 4xx apart from 408.
  One that may have taken it hasn't: it times out or answers 408, or refuses only after that or a
  5xx, or says yes and doesn't show the change. The run then exits with 4, and nothing is reversed
  until a later run is refused.
- A reversal restores what the carrier had, even if that was overloaded or had a set that has
  slipped. If this run's plan has already undone the unfinished runs, the report says that the
  carrier is back as it was.
- After someone else's change, of cartons or of a port, an earlier amendment only makes the exit
  code 4 while the servers differ about a booked container. A change at the broker counts if the
  unfinished runs named its container at either server. It keeps a reversal to the latest run until
  a run finishes, or the broker shows one of their plans or its old list again.

### Unfinished runs
- A run that was refused and left nothing standing isn't unfinished, so someone else's later change
  is never put down to it. A run that a later one has reversed still is, since its amendment may yet
  reach the broker.
- After a run that was refused or cut short, the next sends each server an amendment even if it's
  empty, so that an old one can't arrive late and take effect. A server that answers 422 to an empty
  one is taken to be closed to the old one too.
- If the broker refuses after an unfinished run, the run says "Run this again" and exits with 4
  unless it can read the broker before the reversal, and both servers for the report.
- A run that stops for a person, or that the carrier refuses, doesn't undo an unfinished one.
  "Nothing was amended" is only about this run.
- A run that stops for a person or is refused exits with 4 if an unfinished run's amendment may
  stand in a booked container that the servers differ about. Its last line names those in the
  booking's order. It goes by the last reading of both servers that it could get, unless it has
  amended the carrier since.
  - The line says "at the carrier" if the run changed any that aren't back as they were.
  - Otherwise it says "at the broker" if the broker shows the amendment in one, or someone else has
    changed it there and either server has the plan's sets in it.
- An older journal may lack the broker's list. The broker is then supposed to have had what the
  carrier did, so if the servers already differed, that counts as someone else's change. It may lack
  ports too. Its reversal then restores the cartons, and each container gets the port that it had
  when a run first saw one.

### The report
- A run that's refused prints the counts and the faults, but no container lists, later deliveries or
  cancellations, since they aren't final. `--dry-run` prints the plan's.
- "Added", "from", "was" and "taken off" are against the broker's list as the run found it. If that
  had a set in several containers, "from" goes by the last, and "taken off" names them all, in its
  order.
- A set that's made in time waits with "no container for" its port if that has none, open or sealed.
  "Too large for any container" goes by its own port's containers.
- The cancellations come straight after the later deliveries, in the order of `sets`, with the
  file's buyers. A cancelled set that the carrier still shows isn't among them.
- The warnings come next, and change no list, amendment, verdict or exit code. Containers come in
  the booking's order, each with its lines in the order buyer, cartons, cancelled and port, and sets
  in the file's order. Cartons are matched by number, so putting a product's cartons in another
  order counts as other cartons, as other contents, weights or volumes do.
