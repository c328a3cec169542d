# Notes

## Open questions about the spec
1. **Must a ring file be safe to change while controllers run?** It isn't today, so README.md says
   to stop them all first. If a ring of two grows to five and the first is left running, the new
   ones are a quorum that can't hear it, and two valves open at once. The alternative is for a new
   file to name the old ring and wait for a quorum of that too.

## Rules that must always hold
1. Two valves are never open at once, whatever is lost, repeated, replayed or late, and whoever loses
   power. A controller's machine is never suspended, since its clock would stop.
2. If a holder goes silent, no other block gets water until its lease and the safety margin have
   run out.
3. A block is never watered for longer than its lease in one turn.
4. A late or repeated token never gives a running controller a turn that it has already had.
5. Nobody waters without a quorum: more than half of the ring, or exactly half with the first block.
   So a ring of two survives the loss of its second controller, but not of its first.
6. Every live block that's in touch with a quorum gets water, in the ring's order. A controller
   that's dead, can't hear or can't be heard is skipped, and never stops the others. A broken link
   may cost a block a turn in these two cases, and in no others:
   - It stops hearing the holder during a lease, so its own promise stays with the holder, and
     without that it has no quorum.
   - The block before it is dead, and it can hear neither the last holder nor the blocks just behind
     it, so it doesn't learn in time that the token has moved.
7. While the turn is remembered, no block waters twice while another that's alive and in touch gets
   nothing, except in rule 6's two cases.
8. The ring's key is required, and nobody without it can make up a message that a controller acts
   on. Anyone may ask for a status.

## Other rules
- A controller that never asked for the pump is skipped after the timeout, and not after a whole
  lease. One that did ask is a possible holder, and its lease and the margin are waited out.
- A block that's skipped, that a quorum went on without, or that loses power during its lease
  doesn't get that water back. It waits for its next turn.
- A block that was promised the pump, and then died or restarted unheard, has had its turn, since
  nobody can tell whether its valve opened. Any blocks that it had skipped wait for the next round.
- Replayed datagrams may hold up watering, or cost blocks their turns.
- If nobody in touch remembers the turn, as after a total power cut, it's forgotten, and watering
  starts again from the first live block. A controller that turns up later with the old turn makes
  the turn numbers jump, and the order goes on from the last block that watered.
- A controller that has just started can water on the others' promises, but doesn't count toward a
  quorum until the longest lease must be over.
- SIGTERM or Ctrl-C shuts the valve and hands the token on at once, with no wait for the lease. Those
  last messages are sent once, so if they're lost or overtaken, the lease is waited out.
- The valve has its own timer. If its controller freezes, it still shuts on time, and the line that
  says so is printed late but has the true date. If it thaws more than the margin and the timeout
  after that, it passes no token on.
- Setting the date has no effect on a lease.
- A controller with another key or ring file is treated as dead, and its datagrams are counted in the
  status. If it has the key and says that its valve is open, those who hear it promise nothing until
  that lease must be over. That's a fallback for a ring file that's changed while controllers run,
  and doesn't help if they can't hear it.
- A second controller for a block can't take its address, and exits without watering.
- Names are 1 to 64 letters, digits, hyphens or underscores. Names and addresses are unique, addresses
  are all IPv4 or all IPv6, and times are whole milliseconds.
- The exit code is 2 for a bad option, key or ring file, and 1 for any other failure, such as a
  `--status` that got no answer in five tries.
