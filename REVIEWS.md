# Reviews

## 2027-01-07, at ccbcae4

Two bugs, both seen in the built program. Unless said, leases are 1 s, the margin is 0.2 s, the timeout
is 0.1 s, and each controller has its own state file.

### Bug 1: after blocks are added, an old resume undoes a newer, confirmed pause

1. Run a and b on the ring file a, b. Give `--pause` and then `--resume`. Stop both.
2. Start c, d and e on the file a, b, c, d, e, with new state files.
3. Give `--pause` with that file. It prints `paused the ring` and `no answer: a, b`, and exits 0. No
   valve opens in the next 3 s, and c's status has `paused: ring yes`.
4. Start a and b on the new file, with the state files that they had.

**Right:** the ring stays paused, since nobody has resumed it since step 3 (rules 11 and 12 in NOTES.md).
The grower did as README.md says: stopped every controller first, kept the state files, and gave the
pause after the change. No two running controllers ever had different files.

**Seen:** d opened 0.12 s after step 4, and then e and a. c's status had `paused: ring no`. Nothing was
printed about it. So water can come on during spraying or harvest.

It's the same in these variants:
- With `--block b` on all three orders, b watered.
- With no change of ring file: pause and resume a, b, c, stop them, and delete a's and b's state files.
  Start a and b, and pause the ring, which is confirmed. When c started, watering began again.
- The other way around: leave out the resume in step 1, and give `--resume` in step 3, which is
  confirmed. At step 4 the old pause shut e's valve, and the ring stayed paused.

### Bug 2: restarting the only unpaused block idles the pump for the longest lease

1. Run a, b, c, d, where d's lease is 20 s. Pause a, b and d, each by `--block`. c waters turn after turn,
   with 0.33 s between them.
2. While c waters, stop it with SIGTERM, and start it with `--lease 0.5`, at once or a second later.

**Right:** c waters again within about 0.6 s. a, b and d are a quorum, and each one's status has
`pump: not promised`. README.md says that watering resumes within three timeouts of a quorum being able
to promise the pump, plus one for each block that's skipped. NOTES.md says that a controller that has just
started can water on the others' promises, and that a paused one counts toward the quorum.

**Seen:** no valve opened for 21.3 s. With real leases that's hours, which is the wait that `--lease` was
meant to spare the grower. With a left unpaused too, c took its very next turn.

### For the owner to decide

README.md or NOTES.md names each of these gaps. I tried them, and they could hurt a grower.
- **`--lease` can't exceed the file's longest lease,** though its ticket allows 30 days. With leases of
  2 s, `--lease 3` is refused. This is the open question in NOTES.md.
- **README.md's way around that is costly.** With `lease_seconds` 8 and `--lease 0.5`, a holder that lost
  power idled the pump for 8.6 s. And if that block is ever started without the option, it waters for the
  season's longest time.
- **Changing a lease stops a ring that has a bare quorum.** In that ring of three, with one dead, giving
  another a `--lease` idled the pump for 8.1 s. The ticket says that it still counts toward the quorum.
- **A pause that wasn't confirmed can stop the ring after a confirmed resume.** Only c saved the pause, and
  it was off during the resume. When it started, the ring stopped, and only the status said why.
- **Renaming a paused block resumes it.** It watered in the first round under the new file.
- **A frozen holder and a new ring file open two valves.** With a frozen in a lease of 4 s on the file
  a, b, the blocks c and d watered beside it on the file of five.
- **One replayed datagram can idle the pump for a whole lease.** News of an open valve, recorded under an
  earlier ring file with leases of 8 s, and sent once to each controller, stopped the ring for 8.1 s.
  README.md says only that a replayer can hold it up "for as long as they keep at it".

### Also tried, with no bug found

- 47 runs of 40 s, on rings of 1 to 7, with random kills, stops, freezes, total power cuts, orders, and
  leases from 1 ms up. No two valves overlapped, no lease had the wrong length, no confirmed pause was
  broken, and no live, unpaused block was skipped.
- Stopping a whole ring in mid-lease and starting it again, 25 times, and 16 orders given at once.
- 32 spellings of `--lease`, clashing options, and odd times, addresses, JSON and keys.
- State files that are cut short, doubled, another block's, behind links, or in a folder that vanishes.
- Status requests of 0 to 65,507 bytes, and an order with the wrong key.

A valve that's shut within a millisecond of opening can have its `shut` line dated just before its `open`
line. I didn't run a ring of 256 or a lossy network, which the project's own tests do.

## 2027-01-07, at 0f3b39e

Two more bugs, both seen in the built program, and numbered on from those above. The ring is a, b, c, d, e,
with the same times as above unless said. Links were broken, and datagrams lost, by a filter on each
controller's socket.

### Bug 3: pausing and resuming a block that's out of touch leaves the next block dry, round after round

1. Break the links b–c, b–d, b–e and c–e, both ways. So b reaches only a, and has no quorum, while c has
   one in a, c and d. They water a, c, d, e in every round, as they should.
2. While a waters, give `--block b --pause`. When d opens, give `--block b --resume`. Both are confirmed.

**Right:** a, c, d, e, as before. c is alive, unpaused and in touch with a quorum (rules 6 and 7 in
NOTES.md). Neither of rule 6's cases applies, since c hears both the last holder and the block behind it.

**Seen:** a, d, e, a, d, e, for the minute that I watched. c got no water in 11 rounds with the default
timeout of 1 s, and none in 14 with 0.5 s. With 0.1 s, it got 0, 1 and 3 turns in three runs of about 18
rounds. c's status had `paused: ring no, this block no, other blocks 0`. c got its turns again once b was
restarted. With the link c–e whole, it missed none.

### Bug 4: a block that read its messages late loses its turn, long after it has caught up

1. Give b a lease of 6 s. Freeze c with SIGSTOP 0.3 s before b opens, and thaw it 2 s after b opens.
2. A second later, kill b with SIGKILL.

**Right:** c is next, once b's lease has been waited out, as it is without the freeze. By then it has been
running and in touch for over 4 s. SPEC.md allows for late messages, and README.md says that the next to
water is the first live block after the one that last watered. Rule 6's cases don't apply: c heard all that
b sent, and a, d and e were a quorum that was free to promise it the pump.

**Seen:** d was next, and c waited a whole round, in each of three runs. After b's lease had ended, c's
status still had `token: turn 2, held by b`. It's the same if c thaws 1 s after b opens, but not at 0.5 s.

### For the owner to decide

README.md or NOTES.md allows or leaves open each of these. I tried them, and they could hurt a grower.
- **If a quorum can't save, a pause takes effect and no resume ends it.** I removed the folder with the
  state files of a, b, c, which went on watering. `--pause` said `not confirmed`, but stopped the ring.
  Three `--resume`s said the same, and changed nothing. Nor did restarting each in turn without `--state`.
- **A pause can be confirmed while its valve is open.** With a deaf during a lease of 8 s, `--block a --pause`
  printed `paused a` and `no answer: a`, and exited 0. a watered for 7.8 s more.
- **`--pause --block a --block b` pauses only b.** It prints `paused b`, exits 0, and says nothing of a.
- **Replacing two controllers in one change opens two valves.** With b stopped, a and c ran on the file
  a, b, c, and x and y on x, b, y. Both sides watered at once, turn after turn.

### Also tried, with no bug found

- 60 runs of 40 s, on rings of 2 to 7, with up to 30% loss or with broken links, most of them with orders.
  No two valves overlapped, no confirmed pause was broken, and loss alone skipped no block. One of them
  showed bug 3.
- 194 layouts of broken links, one-way and two-way, with no orders. Every block with a quorum got its share.
  Rule 6's second case, set up on rings of 9 and 11, cost its block about one turn in nine.
- A ring of 256 with names of 64 letters, through a killed holder, a pause, a total power cut, half of it
  dead, a lost quorum, and 20% loss. The order held throughout, and no two valves overlapped.
- 40 runs of 40 s on two ring files at once, with orders, `--lease`, kills and stops. No two valves overlapped.
- Disks whose syncs take 30 ms to 3 s, or fail, on one controller and on all.
- Output to a full disk, and to a pipe that nobody reads. Devices, a folder and the ring file as `--state`.

`--state` with a named pipe hangs at the start, and says nothing. I didn't try clock drift or setting the date.

## Since then

Bugs 1 to 4 are mended, as are a repeated `--block`, `--state` with a named pipe, and a `shut` line that's
dated before its `open` line. The limit on `--lease` is now a rule.
