# Notes

## Open questions about the spec
1. **How many controllers may be dead?** A controller can't tell a dead neighbor from one that is
   cut off and still watering, so "never two valves" and "skip the dead" conflict when most of the
   ring is silent. Safety wins: a valve opens only if a quorum agrees. That's more than half of the
   ring, or exactly half if the first block is among them. With fewer, nobody waters. So a ring of
   two survives the loss of its second controller, but not of its first.
2. **Is a controller that never answered its token a "possible holder"?** Taken as no. It can't open
   its valve without asking a quorum, so it's skipped after the timeout and not after a whole lease.
   One that did ask is a possible holder, and its lease and the margin are waited out.

## Rules that must always hold
1. Two valves are never open at once, whatever is lost, repeated or late, and whoever loses power.
2. If a holder goes silent, no other block gets water until its lease and the safety margin have
   run out.
3. A block is never watered for longer than its lease in one turn.
4. An old token never starts a second watering.
5. While a quorum is alive and in touch, every live block gets water, in the ring's order. A dead
   one is skipped.
6. Nobody outside the ring can open a valve or hold up the pump with a message.
