# The protocol

This page is for someone who works on the program, or has to talk to it. README.md says what a ring does
for the grower, and explains the words used here.

## Promises

The token says whose turn it is, but can't open a valve by itself. Its owner first asks everyone for
the pump, and needs promises from a quorum. Each controller promises the pump to one holder at a time.
It keeps that promise until the holder says that its valve is shut, or until the timeout, the lease and
the margin have elapsed, with 3% more for clock drift. That lease is the ring file's, or the holder's
`--lease` if that's longer. A block gives its promises back if it has asked for a timeout in vain.

A lease is timed from when a controller reads of it. So one that has been frozen for over a timeout
ignores requests and news of open valves for a fifth of a timeout, while it reads what has piled up.

Promises aren't saved, so a controller that starts promises nothing until the longest lease must be
over, and for at least a timeout and 0.2 s. It can water sooner on the others' promises, by joining their
roll call (below). Paused blocks don't call, so if they make a quorum, it starts one itself.

## Roll calls

If a token isn't answered, or a holder goes silent and its promises run out, the other blocks start
a roll call. Each calls the whole ring up to five times in a timeout, and the controllers that are
free to promise the pump answer. Calls and answers also spread the word of who watered last. A call is
*backed* if a quorum has answered since the caller's last.

A block asks for the pump once a quorum has answered for a timeout for each block ahead of it, and for
one more if the token was lost or calls went unanswered. It holds back while a block ahead of it has a
quorum, which the others tell it in case it can't hear that block.

When a caller first has a quorum, the others pass its call on to the unpaused blocks that it would
skip. A backed call also shows that the last valve has shut, and a controller that has made no promise
takes any caller's word for that.

## Orders

The ring and each block have a *level*, which only rises. An odd one is a pause. The command asks a
quorum for their levels, picks the order's, and sends it until it's saved. A resume is sent only once a
quorum has saved the pause that it ends, so a later pause can always get above it.

A pause's level is also more than twice its date, in milliseconds since 1970, which puts it above older
orders that the quorum has never heard of. A resume's is just one more than that of the pause that it
ends.

Nobody who knows of a pause promises the pump to a block that it covers, and every quorum has one who
does. Earlier promises can open a valve for one timeout more, so unless everyone has saved the order,
the command waits two. Controllers that know of any order send their levels to each of the others in
turn, five times in a timeout. That's called *gossip*.

## Two ring files

Promises can't keep two different ring files apart, since their quorums needn't overlap. So a ring
that's watering, or has a quorum and is about to, gives *notice* to every address in its file at least
every 0.2 s. A token, a request, a backed call and news of an open valve all count as one. A
controller with another file replies to the sender's address that its own ring has the pump, or else
holds off. A block also says hello a timeout before it could ask for the pump after a roll call. If
another file replies, it doesn't open until its notice has had a timeout to be answered.

## Datagrams

A datagram is a version (1 byte, now 1), a fingerprint of the ring file (8), the sender's place from
0 (1), a kind (1), the fields below, and an HMAC-SHA-256 of all that under the key (32). Numbers are
big-endian. A *ticket* is a place (1), a random number for that run of the program (8), and the
milliseconds since it started (8). A *memory* is the last turn known to have watered (8), and at
least how many milliseconds ago it opened (8). The fingerprint is the start of the SHA-256 of the
line `MARGIN TIMEOUT` and then a line `NAME ADDRESS LEASE` for each block, with times in milliseconds.

| Kind | Fields | Meaning |
|-|-|-|
| 1 token | turn (8) | The turn before is over. Turn 1 is the first block's, and so on around the ring |
| 2 request | turn (8), ticket | The turn's owner asks for the pump |
| 3 promise | ticket | The pump is promised for that request |
| 4 watering | turn (8), milliseconds left (4) | The valve is open. In reply to another ring file, 1 ms left may mean that it has just shut |
| 5 release | ticket | The valve is shut, and promises for earlier requests are given back. The ticket is dated a millisecond ahead, so that it covers every request so far |
| 6 call | memory, ticket, backed (1) | Who could promise the pump? Backed is 1 if a quorum has answered since the last call |
| 7 answer | memory, ticket | The sender could promise the pump to that caller, or else knows of a later turn |
| 8 lapsed | turn (8), ticket | The request is refused, since that turn's promise was never given back |
| 9 hold | turn (8) | The caller has to hold back, since that earlier turn's owner has a quorum |
| 10 notice | | The sender's ring is about to water, and has had nothing else to say for 0.2 s |
| 11 hello | | The sender may ask for the pump in a timeout, if it gets a quorum |
| 12 present | | The sender has another ring file than the datagram that it's replying to |
| 13 shut | turn (8) | A pause has shut that turn's valve |
| 14 order | command (8), run (8), scope (2), level (8) | From the command, with a random number of its own, and 0 as its place. The scope is 0 for the ring, or else a block's place plus 1. Only the controller with that run obeys it |
| 15 gossip | the sender's run (8), the receiver's (8), the ring's level (8), each block's (8) | Only the controller with that run obeys it. One whose levels differ replies with its own |
| 16 receipt | command (8), run (8), level (8), storage (1) | The reply to an order. Storage is 0 with no state file, 1 if that level isn't saved, and 2 if it is |
| 17 long request | turn (8), ticket, milliseconds (4) | A request from a block whose `--lease` is longer than its ring file's, with that lease |

The longest datagram is the gossip of a ring of 256, which takes 2,115 bytes.

A status request needs no key. It's the word `status`, padded with spaces to at least 512 bytes. The
reply is cut to the request's size, and 640 is enough for any.

## Where the code is

| To change | Read |
|-|-|
| What a controller does with a message, or when a timer runs out | src/controller.stet, and its parts in src/controller/ |
| Promises, and what lets a valve open | src/voter.stet, src/valve.stet and src/quorum.stet |
| Why a block that's asking hasn't opened yet | src/bid.stet |
| Who asks next | src/token.stet, src/roll_call.stet, src/line.stet and src/ledger.stet |
| Orders | src/level.stet, src/pauses.stet and src/command.stet |
| Two ring files | src/truce.stet |
| Datagrams | src/message.stet and src/wire.stet |
| Sockets, clocks and files | src/server.stet, src/client.stet, src/saver.stet and src/state_file.stet |

The tests share their helpers. src/field.tests simulates a ring of controllers, src/machines.tests and
src/ring_json.tests run the real main on simulated machines, and test/harness.py runs the built program.
