# Reviews

## 2027-01-07, at a2a3dae
I ran the built program against stand-in servers. I tried:
- Odd files: cut short, doubled, in other encodings, with repeated or misspelled keys, odd numbers,
  dates and references, control characters in names, and every set cancelled.
- Failing calls: redirects, 4xx, 5xx followed by a refusal, lost replies, a hang, and odd records.
  Also a journal cut short, two runs at once, and bookings of up to 20,000 sets.
- 5,000 random histories of up to six runs, with cancellations, reroutes, seals, dropped and added
  containers, late amendments and kills. They found nothing.
- 12,000 small bookings, each planned with and without its latest set.

There are two bugs.

### 1. A refusal takes the carrier back past an amendment that the broker has made, and exits with 1
Start from the demo's booking and file, with `"cancelled": ["H-4"]`.
1. Run it. The carrier accepts. The broker makes its amendment and answers 200, but then answers 503
   to each `GET`. The run exits with 4. Both servers now have T-1, T-2 and H-3 in SGNU2000022.
2. The broker is back. It corrects T-1's first carton from 62 to 62.5 kg, which raises its version,
   and from now on answers 422 to amendments.
3. Run it again, as the report said to.

**The right answer:** the carrier keeps T-1, T-2 and H-3, and both servers still have 16 cartons.
That's what happens if run 1 could read the broker. NOTES.md has a reversal undo only "earlier runs
that never got the broker's yes". If the carrier is taken back anyway, rule 8 rules out exit code 1,
and NOTES.md has the last line say that an amendment may stand "at the broker".

**What it did:** it put T-3, T-4 and H-4 back in SGNU2000022 at the carrier. So the booking lost the
three sets that the broker has declared, and gained one that's cancelled and one that isn't made. It
exited with 1, and had no line about an earlier amendment. A third run does the same.

      SGNU2000022       10       8
      Total             18      16

    NOT READY: the broker refused (status 422, the declaration has been lodged), so the carrier's amendment was reversed.
      - SGNU2000022 has 10 cartons at the carrier, and 8 at the broker
      - set T-3 is in SGNU2000022, but won't be made by the cutoff
      - set H-4 is in SGNU2000022, but is cancelled

It's the same if the broker makes the amendment in step 1 and answers 504. Without the corrected
weight, step 3 is READY.

### 2. Adding a later set to the file costs an earlier set its room
K1 and K2 are open, and each takes 1,000 kg and 50 m3. K1 is empty, and K2 has B. The carrier has
dropped K3, which had A, C and D. Each set is one carton of 1 m3, and has its own buyer.

| Set | kg | Due |
|-|-|-|
| A | 400 | 2027-03-02 |
| B | 400 | 2027-03-02 |
| C | 800 | 2027-03-03 |
| D | 500 | 2027-03-03 |
| E | 500 | 2027-04-01 |

Without E, or with E cancelled, K1 gets C, K2 gets B and A, and D waits. Now run it afresh with E.

**The right answer:** C still ships. Rule 7 says that no set is left behind for the sake of one
that's due later. NOTES.md also says that "adding later sets to the file never makes the earlier
ones do worse", and that C comes before D, as the heavier.

**What it did:** K1 got A and D, and K2 got B and E. C waits with "no room", and the run is READY.

This is the lesser bug. In 39 of the 12,000 bookings an earlier set lost its room, but each time one
that's due on the same day gained it. If the owner only cares how many of each day's sets ship, it's
the notes that are wrong.

### For the owner to decide
These are as README.md or NOTES.md describes them, but could hurt. I saw each one.
- **A cancelled set that's sealed in ships, and the exit code is 0.** Only a warning in the middle
  of the report says so. This is the open question in NOTES.md.
- **"Taken off" can be lost.** After step 1 of bug 1, the next run is READY, and prints only
  `Cancelled: H-4 for Hagen Gartenmöbel.` No run tells the warehouse that H-4 is in SGNU2000022. The
  "from" marks are lost in the same way.
- **A refusal puts a cancelled set back on the carrier's booking.** The report lists it as a fault,
  but the ticket says that a cancelled set is never given room.
- **A reversal can miss the broker's new seal.** The broker seals SGNU2000022 with the plan's
  cartons, answers 409, and then can't be read. The carrier is reversed, so it no longer has what
  was sealed in, and the exit code is 1. Later runs stop for a person, and also exit with 1.
- **A damaged journal stops each run with exit code 3,** even while the servers are apart. The
  message names the file, but nothing says whether it's safe to delete.
