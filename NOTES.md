# Notes

## Open questions about the spec
- **What if a cancelled set is already sealed in?** The ticket takes a cancelled set off both lists,
  but rule 3 never amends a sealed container, and the seal wins. As with a sealed set that has
  another buyer, the set sails, the rest is planned as usual, and the shipment can be ready. It
  stays in its container's list, and gets a warning in place of its "Cancelled" line. The other
  choice is to stop for a person, which would hold up every other amendment too.

## Rules that must always hold
1. A table never travels without its chairs: all of a set's cartons are in one container.
2. No container is loaded past its weight limit or its volume limit. A shipment is never called
   ready while one is over a limit, by the servers' figures or by the file's.
3. A sealed container's contents, which are its cartons and its port, are never amended, at either
   server. One server's record may still be brought into line with a seal that the other makes
   during the run. If the broker seals a container after the carrier's amendment has changed it, the
   reversal changes it back at the carrier, but only if that's what was sealed in.
4. A shipment is called ready only when both servers show identical carton counts, and the same port
   for each loaded container.
5. If the broker refuses, the carrier's amendment is reversed, ports and all, or else I'm told that
   it wasn't.
6. No set is forgotten: a ready shipment's report has each set of the file in just one of a
   container's list, the later deliveries and the cancellations.
7. No set is left behind for the sake of one that's due later at the same port, unless that one is
   already sealed in.
8. Dry runs aside, a run that stops for a person or is refused never exits with 1 while an earlier
   run's amendment leaves the servers apart.
9. No set is planned into an open container for another port than its buyer's, and a shipment is
   never called ready with one there.
10. No container is rerouted unasked. A reversal only gives a container a port that the carrier has
    shown for it.
11. A cancelled set is never given room, and is never promised for later. A shipment is never called
    ready with one in an open container.
12. A reversal never knowingly undoes what the broker has taken, and never exits with 1 while that's
    in doubt.
13. No run loads a set that its file had cancelled when its turn came.
14. No set comes off just for a port's letter case or outer spaces.

## Other rules
- The servers' APIs are those in README.md. The command depends on one thing in them: an amendment
  names the version that it amends, and a server refuses it if the record has changed since.
- Equal carton counts aren't enough to be ready. Each container has to hold the same cartons at both
  servers, and there has to be something to ship.
- A container is sealed if either server says so. One that's sealed at the broker, and that the
  carrier has dropped, stops the run, since its cartons can't be moved.
- "Never amended" covers the broker's paperwork too. If the servers differ about a sealed container,
  the command amends nothing and names the container, for a person to settle.
- If a sealed container already breaks a rule, by holding part of a set, another number of cartons
  than the file gives it, or too much, the command amends nothing and says what's wrong.
- A seal comes before a reversal. If the broker seals a container during a run, with other cartons
  than the carrier had, nothing is reversed, and the run says so. But if the broker can't be read
  just then, its new seal isn't known, and the reversal goes ahead.
- If the carrier seals a container between the two amendments, the broker still gets its amendment,
  which lists what was sealed in. If the broker refuses it, nothing is reversed, and the run says
  so.
- Only the run that was under way when the broker sealed a container changes it back. A later one
  finds that the servers differ about a sealed container, and stops.
- A sealed container's load by the file is all the cartons that the file gives its sets. Exactly at
  a limit is fine. If the servers' figures are over too, only theirs are reported.
- If the file gives a sealed set another buyer or port, or other contents, weights or volumes, the
  set sails as the servers have it, and a warning follows the later deliveries and any
  cancellations. That changes no list, amendment, verdict or exit code. Containers come in the
  booking's order, each with its lines in the order buyer, cartons, cancelled and port, and sets in
  the file's order. Cartons are matched by number, so putting a product's cartons in another order
  counts as other cartons.
- A set in a sealed container ships, even if the file says that it isn't made yet, or cancels it.
- A set that a server shows and the file doesn't have stops the run. To take a set off, cancel it.
  Its line can be deleted once neither server shows it.
- A set that's ready on the day of the cutoff is in time. Today's date plays no part.
- Among sets that are due on the same day, one that's in an open container for its own port comes
  first, then the bulkiest, then the heaviest, and then the first in the file.
- A set that's aboard isn't moved to make room for another: each stays in its container if it can.
  So two half-full containers can sail while a set that needs a whole one is left behind with "no
  room".
- A set that was aboard doesn't wait if it could stay by sending one newcomer to its container to
  another that has room. That comes after the sets that are due on its day have had their turn, and
  before any that are due later. It isn't done if a waiting set that's due earlier would then have a
  right to the room, unless both fit.
- A set that's due later may fill a gap that an earlier one is too large for.
- A set that has to move avoids pushing a later one out of its container, but only where that costs
  no earlier set its room. So adding later sets to the file never makes the earlier ones do worse,
  going by how many wait on each day, earliest first. It may swap one earlier set for another that's
  due on the same day.
- In open containers, the file's weights and volumes replace the servers'. They have at most three
  decimal places, and are above 0 and at most 1,000,000.
- A broker that certainly didn't take an amendment has refused it: it answers 409, 422 or another
  4xx apart from 408, keeps answering 429, or takes no connection. The carrier's amendment is then
  reversed.
- A broker that may have taken it hasn't refused: it times out, or keeps answering 503 or another
  5xx, or refuses only after one of those, or says yes and doesn't show the change. The run exits
  with 4, and nothing is reversed until a later run is refused.
- A reversal restores what the carrier had, even if that was overloaded or had a set that has
  slipped or is cancelled. It also undoes unfinished runs that the broker hasn't taken, going by a
  reading of the broker after its refusal. If this run's plan has already undone them, the report
  says that the carrier is back as it was.
- If someone else has changed the carrier's cartons since those runs, only this run is reversed. The
  report names each container where an earlier amendment may still stand, and the exit code is 4,
  until the servers agree about it.
- It's the same if someone else has changed, at the broker, a container that those runs' amendments
  name at either server. That lasts until a run finishes, or the broker shows one of their plans or
  its old list again. A change to any other container plays no part.
- An older journal doesn't have the broker's list, so the broker is supposed to have had what the
  carrier did. If the servers already differed, that counts as someone else's change.
- A run that a later one has reversed is still unfinished, since its amendment may yet reach the
  broker.
- If an earlier run is unfinished, and the broker refuses, the run says "Run this again" and exits
  with 4 unless it can read the broker before the reversal, and both servers for the report.
- After a run that was refused or cut short, the next sends each server an amendment even if it's
  empty, so that an old one can't arrive late and take effect. A server that answers 422 to an empty
  one is taken to be closed to the old one too.
- A file that's wrong when a run starts is refused at once, without a wait. An edit made after a
  run's turn has come is left for the next run. A dry run doesn't wait.
- A run that stops for a person, or that the carrier refuses, doesn't undo an unfinished one.
  "Nothing was amended" is only about this run.
- A run that stops for a person or is refused looks for containers that an unfinished run changed,
  that are still booked, that aren't back as they were, and that the servers differ about. If there
  are any, it exits with 4, and its last line names them in the booking's order. It goes by the last
  reading of both servers that it could get, unless it has amended the carrier since.
- If there are none, but the broker may have made an unfinished run's amendment that the carrier
  doesn't match, that line says "at the broker". That's so if the broker shows the amendment in a
  container, or someone else has changed that container there and either server has the plan's sets
  in it.
- A run that was refused and left nothing standing doesn't count as unfinished, so someone else's
  later change is never put down to it.
- If the journal is damaged, a run that would stop for a person exits with 3, unless the servers
  agree about every booked container.
- A run that's refused prints the counts and the faults, but no container lists, later deliveries or
  cancellations, since they aren't final. `--dry-run` prints the plan's.
- The report's "added", "from", "was" and "taken off" are against the broker's list as the run found
  it. If that had a cancelled set in several containers, "taken off" names them all, in its order.
- The cancellations come straight after the later deliveries, in the order of `sets`, with the
  file's buyers. A cancelled set that the carrier still shows isn't among them. Unless it's sealed
  in, it's a fault.
- A cancellation lasts only while the file has it. A cancelled set's line is checked like any other,
  so its buyer still needs a port.
- Each port is planned as if its sets and containers were the whole booking. A container goes to the
  port that `reroute` gives it, or else to the carrier's, so deleting a reroute doesn't undo it.
- A container's port is part of its contents, in every rule on seals, reversals, unfinished runs and
  readiness. So someone else's change of a port is someone else's change of the booking.
- The servers needn't agree on the port of a container that's empty at both, even if it's sealed.
  Rerouting one that stays empty amends only the carrier, and a reversal turns it back.
- If neither the file nor the carrier has any port, the broker's ports are ignored, and no amendment
  gives one. A server's blank port counts as none, and so does one of the broker's that isn't text.
- A run stops for a person if the carrier shows a port and the file has no `ports`, if the file has
  `ports` and the carrier shows a container without one, or if `reroute` names a container that
  isn't booked or gives a sealed one another port than the carrier shows. It also stops if an open
  container, even an empty one, would go to another spelling of a port in `ports`. If one of these
  comes about during a run, the shipment isn't ready.
- In telling spellings apart, ß is ss, Turkish İ and ı are i, and it doesn't matter how an accent is
  encoded. But the accent counts, so Malmo and Malmö are two ports.
- `ports` may have a buyer who has no set, and a container may be rerouted to that buyer's port.
- A set that's made in time waits with "no container for" its port if that has none, open or sealed.
  "Too large for any container" goes by its own port's containers.
- A journal from before there were ports says nothing about them. Its reversal restores the cartons,
  and each container gets the port that it had when a run first saw one.
