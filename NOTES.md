# Notes

## Open questions about the spec
1. **How many controllers may be dead?** A controller can't tell a dead neighbor from one that is
   cut off and still watering, so "never two valves" and "skip the dead" conflict when most of the
   ring is silent. Safety wins: a valve opens only if a quorum agrees. That's more than half of the
   ring, or exactly half if the first block is among them. With fewer, nobody waters. So a ring of
   two survives the loss of its second controller, but not of its first.
2. **Is a controller that never answered its token a "possible holder"?** Taken as no. It can't open
   its valve without asking a quorum, so it's skipped after the timeout and not after a whole lease.
   One that did ask is a possible holder, and its lease and the margin are waited out.
3. **May a stranger talk to the ring?** The spec doesn't say. A forged promise could open a second
   valve, so messages are signed with a shared key, which is required. Anyone may ask for a status.

## Rules that must always hold
1. Two valves are never open at once, whatever is lost, repeated or late, and whoever loses power.
2. If a holder goes silent, no other block gets water until its lease and the safety margin have
   run out.
3. A block is never watered for longer than its lease in one turn.
4. A late or repeated token never gives a running controller a turn that it has already had.
5. While a quorum is alive and in touch, every live block gets water, in the ring's order. A dead
   one is skipped.
6. Nobody without the ring's key can make up a message that a controller acts on.

## Other rules
- A block that's skipped, or that loses power during its lease, doesn't get that water back. It waits
  for its next turn.
- After the whole ring has lost power, the turn is forgotten. If the power comes back everywhere at
  once, watering starts again from the first block.
- A controller that has just started can water on the others' promises, but doesn't count toward a
  quorum until the longest lease must be over.
- SIGTERM or Ctrl-C shuts the valve and hands the token on at once, with no wait for the lease.
- The valve has its own timer. If its controller freezes, it still shuts on time, and the line that
  says so is printed late but has the true date.
- Setting the date has no effect on a lease.
- A controller with another key or ring file is treated as dead, and its datagrams are counted in the
  status. If it has the key and says that its valve is open, those who hear it promise nothing until
  that lease must be over. That's a fallback for a ring file that's changed while controllers run,
  and doesn't help if they can't hear it.
- Names are 1 to 64 letters, digits, hyphens or underscores. Names and addresses are unique, addresses
  are all IPv4 or all IPv6, and times are whole milliseconds.
- The exit code is 2 for a bad option, key or ring file, and 1 for any other failure, such as a
  `--status` that got no answer in five tries.
