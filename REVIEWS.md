# Reviews

Bugs 1 and 3 to 6 have since been fixed, and the owner has accepted bug 2. Each review describes the
program as it was at that commit.

## 2027-01-07, at a2a3dae
I ran the built program against stand-in servers. I tried:
- Odd files: cut short, doubled, in other encodings, with repeated or misspelled keys, odd numbers,
  dates and references, control characters in names, and every set cancelled.
- Failing calls: redirects, 4xx, 5xx followed by a refusal, lost replies, a hang, and odd records.
  Also a journal cut short, two runs at once, and bookings of up to 20,000 sets.
- 5,000 random histories of up to six runs, with cancellations, reroutes, seals, dropped and added
  containers, late amendments and kills. They found nothing.
- 12,000 small bookings, each planned with and without its latest set.

There are two bugs.

### 1. A refusal takes the carrier back past an amendment that the broker has made, and exits with 1
Start from the demo's booking and file, with `"cancelled": ["H-4"]`.
1. Run it. The carrier accepts. The broker makes its amendment and answers 200, but then answers 503
   to each `GET`. The run exits with 4. Both servers now have T-1, T-2 and H-3 in SGNU2000022.
2. The broker is back. It corrects T-1's first carton from 62 to 62.5 kg, which raises its version,
   and from now on answers 422 to amendments.
3. Run it again, as the report said to.

**The right answer:** the carrier keeps T-1, T-2 and H-3, and both servers still have 16 cartons.
That's what happens if run 1 could read the broker. NOTES.md has a reversal undo only "earlier runs
that never got the broker's yes". If the carrier is taken back anyway, rule 8 rules out exit code 1,
and NOTES.md has the last line say that an amendment may stand "at the broker".

**What it did:** it put T-3, T-4 and H-4 back in SGNU2000022 at the carrier. So the booking lost the
three sets that the broker has declared, and gained one that's cancelled and one that isn't made. It
exited with 1, and had no line about an earlier amendment. A third run does the same.

      SGNU2000022       10       8
      Total             18      16

    NOT READY: the broker refused (status 422, the declaration has been lodged), so the carrier's amendment was reversed.
      - SGNU2000022 has 10 cartons at the carrier, and 8 at the broker
      - set T-3 is in SGNU2000022, but won't be made by the cutoff
      - set H-4 is in SGNU2000022, but is cancelled

It's the same if the broker makes the amendment in step 1 and answers 504. Without the corrected
weight, step 3 is READY.

### 2. Adding a later set to the file costs an earlier set its room
K1 and K2 are open, and each takes 1,000 kg and 50 m3. K1 is empty, and K2 has B. The carrier has
dropped K3, which had A, C and D. Each set is one carton of 1 m3, and has its own buyer.

| Set | kg | Due |
|-|-|-|
| A | 400 | 2027-03-02 |
| B | 400 | 2027-03-02 |
| C | 800 | 2027-03-03 |
| D | 500 | 2027-03-03 |
| E | 500 | 2027-04-01 |

Without E, or with E cancelled, K1 gets C, K2 gets B and A, and D waits. Now run it afresh with E.

**The right answer:** C still ships. Rule 7 says that no set is left behind for the sake of one
that's due later. NOTES.md also says that "adding later sets to the file never makes the earlier
ones do worse", and that C comes before D, as the heavier.

**What it did:** K1 got A and D, and K2 got B and E. C waits with "no room", and the run is READY.

This is the lesser bug. In 39 of the 12,000 bookings an earlier set lost its room, but each time one
that's due on the same day gained it. If the owner only cares how many of each day's sets ship, it's
the notes that are wrong.

### For the owner to decide
These are as README.md or NOTES.md describes them, but could hurt. I saw each one.
- **A cancelled set that's sealed in ships, and the exit code is 0.** Only a warning in the middle
  of the report says so. This is the open question in NOTES.md.
- **"Taken off" can be lost.** After step 1 of bug 1, the next run is READY, and prints only
  `Cancelled: H-4 for Hagen Gartenmöbel.` No run tells the warehouse that H-4 is in SGNU2000022. The
  "from" marks are lost in the same way.
- **A refusal puts a cancelled set back on the carrier's booking.** The report lists it as a fault,
  but the ticket says that a cancelled set is never given room.
- **A reversal can miss the broker's new seal.** The broker seals SGNU2000022 with the plan's
  cartons, answers 409, and then can't be read. The carrier is reversed, so it no longer has what
  was sealed in, and the exit code is 1. Later runs stop for a person, and also exit with 1.
- **A damaged journal stops each run with exit code 3,** even while the servers are apart. The
  message names the file, but nothing says whether it's safe to delete.

## 2027-01-07, a second review, at 786be39
I ran the built program against stand-in servers, and looked where the first review didn't:
- Connections that are kept open and then closed, `Retry-After`, a 204, an early 413, and URLs with
  a path. Also SIGINT, SIGTERM and SIGHUP during each amendment. They found nothing.
- A file or a journal reached through a link, a piped file, and odd settings. Nor did they.
- Three runs at once with an edit between them, and histories made by hand with two unfinished runs,
  an amendment that lands during the next run, or another journal or other servers.
- 45,000 small bookings, each checked by brute force for a set that needn't have left its container.
  15,000 of them were run twice, and no second run sent anything.

There are four more bugs, worst first, numbered on from those above.

### 3. A set is pushed off the shipment by one that fits in another container
K1 and K2 are open, and each takes 1,000 kg and 10 m3. The carrier has dropped K3. Each set is one
carton, and has its own buyer. Run it once.

| Set | kg | m3 | Due | In |
|-|-|-|-|-|
| A | 700 | 1 | 2027-03-01 | K2 |
| B | 400 | 6 | 2027-03-02 | K1 |
| C | 900 | 5 | 2027-03-03 | K3 |
| D | 100 | 2 | 2027-03-04 | K3 |
| E | 600 | 3 | 2027-03-05 | K1 |

**The right answer:** D joins A in K2, E stays in K1, and only C waits. NOTES.md says that a set that
has to move "avoids pushing a later one out of its container" where that costs no earlier set its
room, and C fits beside neither A nor B. Without C, the program does put D in K2.

**What it did:** it put D in K1, and took E off both servers' lists. C and E both wait with
"no room", and the run is READY. A second run changes nothing.

README.md allows that packing by hand may fit one more, but E was already aboard. In 10 of the 30,000
bookings with mixed volumes, taking on just one set needlessly pushed another off the shipment.

### 4. A run that was waiting its turn puts a cancelled set back, and calls the shipment ready
Start from the demo's booking and file. The broker takes 3 seconds over its first amendment.
1. Start a run.
2. Half a second later, start a second. It waits for the first.
3. A second after that, add `"cancelled": ["T-1"]` to the same file, and start a third.

**The right answer:** T-1 ends up off both lists, whichever run goes last. The file cancels it before
either waiting run reads a server, and rule 11 never gives a cancelled set room. README.md says that
it's always safe to run it again, and that runs take turns.

**What it did:** in 7 of 10 tries the third run went before the second, and took T-1 off. The second
then put T-1 back in SGNU2000022 at both servers, marked `added`, and took T-4 off to make room. All
three were READY, and exited with 0. So the run that was started last says
`Cancelled: T-1 for Tuinhuis Visser, taken off SGNU2000022.`, and T-1 ships.

### 5. A reversal reroutes a container to a port that it never had, and that the file doesn't ask for
Both servers have SGNU1000011 sealed with H-1 and H-2, SGNU2000022 with H-3 and H-4, and an empty
SGNU4000044. All go to Hamburg. The file is the demo's, with Hagen at Hamburg, Visser at Rotterdam,
and all of Visser's sets `ready` on 2027-01-25.
1. Reroute SGNU4000044 to Rotterdam, and run it. The carrier keeps answering 503, and never makes the
   amendment. The run exits with 4.
2. Delete the reroute, cancel H-4, and run it. The carrier accepts, and the broker keeps answering
   503. The run exits with 4, and SGNU4000044 still goes to Hamburg.
3. Run it again. The broker answers 422.

**The right answer:** the carrier gets H-4 back, and SGNU4000044 stays for Hamburg, as it does without
step 1. Rule 10 says that no container is rerouted unasked, and NOTES.md that a reversal "restores
what the carrier had".

**What it did:** the reversal also turned SGNU4000044 to Rotterdam. The run exited with 1, and said
that "the carrier's amendment was reversed", with nothing about a port. Later runs keep Rotterdam.
With three more dining sets for Hagen, one waits with "no room" while that container is empty.

### 6. A refused run exits with 1 while an earlier run's amendment stands at the broker
Start from the demo's booking and file.
1. Run it. The carrier accepts. The broker keeps answering 504, with the amendment still on its way.
   The run exits with 4.
2. Run it again. After this run has read the broker, the first amendment lands, so the servers agree.
   The broker answers 409 to the new amendment, and then 503 to each `GET`.

**The right answer:** exit code 4, by rule 8 and README.md's table. The run has a journal of an
amendment that the broker may have made, is told that the broker's record has changed, and can't see
how. NOTES.md lets the reversal go ahead, but doesn't allow exit code 1. If the broker can be read,
this run is READY.

**What it did:** it took the carrier back to T-3, T-4 and H-4, while the broker has T-1, T-2 and H-3.
It exited with 1, with no line about an earlier amendment, and no advice to run it again.

    No carton counts: can't read the broker's record: the peer responded with 503.

    NOT READY: the broker refused (status 409, changed), so the carrier's amendment was reversed.

Unlike bug 1, nobody else changes a record, and a third run mends it once the broker is back.

### For the owner to decide
I saw each of these too.
- **A colleague's run knows nothing of my unfinished one.** After a run that the broker answers with
  503, a refused run with another journal folder says "nothing was amended", and exits with 1. The
  carrier keeps the first run's amendment, though the report does list the differing counts.
- **A trial against other servers clears the real journal,** if it has the same booking reference and
  journal folder. A refused real run then ends in the same way. The demo has a folder of its own.
- **An amendment that was reversed can still be blamed.** Run 1 is unfinished, and run 2 is refused
  and reverses it all. The carrier then corrects a weight in SGNU2000022. Run 3 is refused and
  reversed, but says "THE CARRIER'S AMENDMENT MAY STILL STAND", and exits with 4.
- **A sealed set that the file says isn't made gets no warning.** With H-1 `ready` on 2027-03-01, the
  run is READY and doesn't mention it. Another buyer, port or weight would get one.
