# Notes

## Open questions about the spec
None.

## Rules that must always hold
1. Under one ring file, two valves are never open at once, whatever is lost, repeated, replayed or
   late, whoever loses power, and whatever the orders and the state files say. A controller's machine
   is never suspended, since its clock would stop.
2. If a holder goes silent, no other block gets water until its lease and the safety margin have
   run out.
3. In each turn, a block waters for exactly its lease, unless it's paused, is stopped or loses power
   first. Its lease, in all of these rules, is its own `--lease` if it has one, and otherwise the ring
   file's.
4. A late or repeated token never gives a running controller a turn that it has already had.
5. Nobody waters without a quorum: more than half of the ring, or exactly half with the first block.
6. Every live, unpaused block that's in touch with a quorum gets water, in the ring's order, unless
   it's holding off for another ring file. So while the turn is remembered, no block waters twice while
   such a block gets nothing. That's so whoever was paused, restarted or frozen earlier, and whatever
   the leases are. A controller that's dead, can't hear or can't be heard is skipped, and never stops
   the others. Nor do controllers with the wrong file and no quorum of their own. A broken link may
   cost a block a turn in these three cases, and in no others:
   - It stops hearing the holder during a lease, so its own promise stays with the holder, and
     without that it has no quorum.
   - The block before it is dead, and it can hear neither the last holder nor the blocks just behind
     it, so it doesn't learn in time that the token has moved.
   - The network delays a request, and that holder then dies. The promise for that request runs out
     late, and without it the block has no quorum.
7. The ring's key is required, and nobody without it can make up a message that a controller acts
   on, or pause or resume anything. Anyone may ask for a status.
8. Changing the ring file one controller at a time never opens two valves at once, if one file lists
   every address in the other, and messages make the round trip within the shorter timeout. A
   replayed token counts as a late message, unless its controller has already had to hold off.
9. Once the command has confirmed a pause, no valve that it covers opens until it's resumed, whatever
   is lost, late or replayed, and whoever loses power. That assumes one ring file, and that state
   files are kept.
10. No resume ends a confirmed pause that was given after it. With one ring file and the state files
    kept, that assumes nothing about dates: an order overrides those confirmed before it, and a
    confirmed pause overrides every earlier order. Otherwise it assumes that each pause is dated later
    than those before it, and a pause that a resume never heard of may stand until the resume is
    repeated.

## Other rules
SPEC.md and README.md give the rest.
- A controller that never asked for the pump is skipped after the timeout, and not after a whole
  lease. One that did ask is a possible holder, and its lease and the margin are waited out.
- A block that's skipped, that a quorum went on without, or that loses power during its lease
  doesn't get that water back. It waits for its next turn.
- A block that was promised the pump, and then died or restarted unheard, has had its turn, since
  nobody can tell whether its valve opened. Any blocks that it had skipped wait for the next round.
- If nobody in touch remembers the turn, as after a total power cut with no state files, it's
  forgotten, and watering starts again from the first live block. A controller that turns up later
  with the old turn makes the turn numbers jump, and the order goes on from the last block that watered.
- A controller that's stopped sends its last messages once, so if they're lost or overtaken, its lease is
  waited out.
- The valve has its own timer. If its controller freezes, it still shuts on time, and the line that
  says so is printed late but has the true date. If it thaws more than the margin and the timeout
  after that, it passes no token on.
- For a fifth of a timeout after it thaws, a controller that was frozen for over a timeout promises
  nothing.
- Setting the date has no effect on a lease. If it's set back while a valve is open, the `shut` line may
  have the same date as the `open` line.
- A controller with another key or ring file is skipped like a dead one, and its datagrams are counted
  in the status. While another file is being heard, a roll call takes up to a timeout longer.
- A side that loses its quorum still holds the other off until its last lease has been waited out, and
  its last token or request has gone unanswered for a timeout.
- A block that has held off opens a timeout late the next time that it's handed the token.
- A ring can't know that its files all match, so every ring pays for rule 8 in these ways:
  - A block says hello before a roll call, and a ring speaks every 0.2 s while it waters, however long
    its timeout is.
  - A valve opens up to 1% of a timeout and 2 ms later after a roll call.
  - If the longest lease and the margin come to under 0.2 s, a start waits as if they came to that.
  - A block that's relayed the token in its first timeout after starting opens a timeout later.
- A controller that fails to save logs the first failure, and tries again in every timeout.
- A block saves its turn before it opens its valve, and waits up to a timeout for that. If the power
  goes between the two, it has had its turn.
- An order is given up after fifteen timeouts without a quorum. Unless every controller saves it, the
  command takes two timeouts more once a quorum has.
- `no answer` names the controllers that never said that they had the order, even if they answered the
  command's first question.
- A block that was handed the token while paused, and is resumed before it's skipped, opens a timeout
  later.
- If the holder loses power just after a pause has shut its valve, whoever missed that news waits out
  its lease.
- A block that's taken out of the ring file while paused is still paused if it's put back.
- A state file still opens after a change of key. An empty file counts as damaged.
- A silent holder with a shorter `--lease` may be waited out for its whole `lease_seconds`.
- A second controller for a block can't take its address, and exits without watering.
- Names are 1 to 64 letters, digits, hyphens or underscores. Names and addresses are unique, addresses
  are all IPv4 or all IPv6, and times are whole milliseconds.
- The exit code is 2 for a bad option, key, ring file or state file, and 1 for any other failure, such
  as an order that isn't confirmed, or a `--status` that got no answer in five tries.
