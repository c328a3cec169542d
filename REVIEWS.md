# Reviews

## 2027-01-07, at ccbcae4

Two bugs, both seen in the built program. Unless said, leases are 1 s, the margin is 0.2 s, the timeout
is 0.1 s, and each controller has its own state file.

### Bug 1: after blocks are added, an old resume undoes a newer, confirmed pause

1. Run a and b on the ring file a, b. Give `--pause` and then `--resume`. Stop both.
2. Start c, d and e on the file a, b, c, d, e, with new state files.
3. Give `--pause` with that file. It prints `paused the ring` and `no answer: a, b`, and exits 0. No
   valve opens in the next 3 s, and c's status has `paused: ring yes`.
4. Start a and b on the new file, with the state files that they had.

**Right:** the ring stays paused, since nobody has resumed it since step 3 (rules 11 and 12 in NOTES.md).
The grower did as README.md says: stopped every controller first, kept the state files, and gave the
pause after the change. No two running controllers ever had different files.

**Seen:** d opened 0.12 s after step 4, and then e and a. c's status had `paused: ring no`. Nothing was
printed about it. So water can come on during spraying or harvest.

It's the same in these variants:
- With `--block b` on all three orders, b watered.
- With no change of ring file: pause and resume a, b, c, stop them, and delete a's and b's state files.
  Start a and b, and pause the ring, which is confirmed. When c started, watering began again.
- The other way around: leave out the resume in step 1, and give `--resume` in step 3, which is
  confirmed. At step 4 the old pause shut e's valve, and the ring stayed paused.

### Bug 2: restarting the only unpaused block idles the pump for the longest lease

1. Run a, b, c, d, where d's lease is 20 s. Pause a, b and d, each by `--block`. c waters turn after turn,
   with 0.33 s between them.
2. While c waters, stop it with SIGTERM, and start it with `--lease 0.5`, at once or a second later.

**Right:** c waters again within about 0.6 s. a, b and d are a quorum, and each one's status has
`pump: not promised`. README.md says that watering resumes within three timeouts of a quorum being able
to promise the pump, plus one for each block that's skipped. NOTES.md says that a controller that has just
started can water on the others' promises, and that a paused one counts toward the quorum.

**Seen:** no valve opened for 21.3 s. With real leases that's hours, which is the wait that `--lease` was
meant to spare the grower. With a left unpaused too, c took its very next turn.

### For the owner to decide

README.md or NOTES.md names each of these gaps. I tried them, and they could hurt a grower.
- **`--lease` can't exceed the file's longest lease,** though its ticket allows 30 days. With leases of
  2 s, `--lease 3` is refused. This is the open question in NOTES.md.
- **README.md's way around that is costly.** With `lease_seconds` 8 and `--lease 0.5`, a holder that lost
  power idled the pump for 8.6 s. And if that block is ever started without the option, it waters for the
  season's longest time.
- **Changing a lease stops a ring that has a bare quorum.** In that ring of three, with one dead, giving
  another a `--lease` idled the pump for 8.1 s. The ticket says that it still counts toward the quorum.
- **A pause that wasn't confirmed can stop the ring after a confirmed resume.** Only c saved the pause, and
  it was off during the resume. When it started, the ring stopped, and only the status said why.
- **Renaming a paused block resumes it.** It watered in the first round under the new file.
- **A frozen holder and a new ring file open two valves.** With a frozen in a lease of 4 s on the file
  a, b, the blocks c and d watered beside it on the file of five.
- **One replayed datagram can idle the pump for a whole lease.** News of an open valve, recorded under an
  earlier ring file with leases of 8 s, and sent once to each controller, stopped the ring for 8.1 s.
  README.md says only that a replayer can hold it up "for as long as they keep at it".

### Also tried, with no bug found

- 47 runs of 40 s, on rings of 1 to 7, with random kills, stops, freezes, total power cuts, orders, and
  leases from 1 ms up. No two valves overlapped, no lease had the wrong length, no confirmed pause was
  broken, and no live, unpaused block was skipped.
- Stopping a whole ring in mid-lease and starting it again, 25 times, and 16 orders given at once.
- 32 spellings of `--lease`, clashing options, and odd times, addresses, JSON and keys.
- State files that are cut short, doubled, another block's, behind links, or in a folder that vanishes.
- Status requests of 0 to 65,507 bytes, and an order with the wrong key.

A valve that's shut within a millisecond of opening can have its `shut` line dated just before its `open`
line. I didn't run a ring of 256 or a lossy network, which the project's own tests do.
