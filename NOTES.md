# Notes

## Open questions
- **Should a marker say which stream it's from?** It doesn't, so rules 4 and 5 can still be broken by two streams that have the same number of lanes and run in step: the receiver joins their frames into one row, and calls every fiber `ok`. That takes two senders, or one that restarts while a lane is late by the old stream's length (give or take the limit), or a lost frame in a stream that's shorter than twice the limit, if a fiber never locked on it or it never flowed. The cure is a stream id or a checksum of the whole row in each marker. The marker has no room, so that would change the wire format, and old senders would stop working.
- **Is a long silence a restart?** If every fiber comes back later than it was, and one by more than the stream's whole age, the sender may have paused without calling `idle`, or restarted unseen. The two signals can be the same. The receiver reports a restart, which may call bytes lost that it has delivered. The other choice would join two streams without a word.
- **What's on the wire?** SPEC.md gives no format. The package uses Ethernet's 66-bit blocks and its scrambler, on each lane separately, and a marker of its own. Ethernet's marker has no clock, so a lane that's late by a whole marker period would look punctual.
- **What's the limit on delay?** SPEC.md gives no number, so the caller chooses it, in bits.
- **Who caused an excess delay?** A receiver only sees differences between lanes. It blames each lane that's more than the limit behind the earliest one, even if that's most of them. The exception is a lane that jumps ahead of a link that was working, which is blamed for being early.
- **Should `early` stick?** It only lasts while another fiber has exactly the lag that it worked with. If the sender restarts, or the others all slip by even one bit, they become `late` and the fiber that jumped becomes `ok`, as they would to a new receiver. That bends rule 4. The receiver could instead remember whom it blamed until the link works again.

## Rules that must always hold
1. However the fibers are plugged in, and with any delays within the limit, I get exactly the bytes that were sent.
2. I get nothing while a lane is known to be unlocked.
3. No byte goes missing silently: I'm told when delivery stops, and exactly which bytes were lost.
4. Excess delay is reported against the lane that caused it, however long it is.
5. I never get damaged bytes, or bytes in the wrong place, as far as a 32-bit checksum can tell.
6. How I cut the input into chunks makes no difference to what I get.
7. Nothing that arrives on a fiber can crash the receiver, hang it or make it use more memory.

## Other rules
- A fiber locks when just one of the 66 possible edges has 64 valid headers in a row, and the next frame passes its checksum. Data that's crafted to imitate headers can put off a lock for as long as it lasts, but can't break one.
- A fiber loses its lock at 16 wrong headers in one frame, or at three damaged frames in a row. Less damage than that leaves it `ok`, and only shows in its counts and as a gap.
- A damaged frame costs its whole row. A flipped bit in a frame's last 58 also costs the next row, since the descrambler spreads it.
- A stream starts with eight empty rows, so that a receiver that's already listening gets its first byte. One that starts later reports what it missed as a gap from byte 0.
- `stalled` comes as soon as a row is missed, and `gap` when the link is back and the size is known. If only empty rows were missed, there's no `gap`. A link that has never aligned doesn't report `stalled`.
- A delay is only known between fibers that are locked at the same time. Until a very late signal arrives, its fiber is `unlocked` and not `late`.
- A sender's restart is reported as `rewound` to 0, however long the link was down, and then any of the new stream's bytes that were missed are a `gap`. Whatever the old stream sent after the stall is lost, and its size isn't known.
- Rows that come again on every fiber are `rewound` to their own position. A restart is only taken for that, or for a gap, if the fibers get shorter at the same time: one by the old stream's whole length, or all by the time from the last delivered row to the restart.
- Once a restart has reached one fiber, the old stream's frames on the others are dropped, and those fibers have no delay until it reaches them too. A fiber that grows longer by more than the stream's whole age looks like a restart. Nothing is then delivered, and it isn't blamed, until the stream is as old as that growth plus the limit.
- A restart can pass for a delay, on a fiber that never locked on the old stream, or if another fiber is late by over half of that stream's length. The fiber that has reached the restart can then be called `late` until the others do, a fiber that's really late can be `ok` for that stream's length plus the limit, and the new stream can lose its first rows.
- A fiber reads nothing while it holds a frame, which can be for as long as the limit. So its status can be that old, and two fibers that are swapped can be `duplicate_lane` meanwhile. After a fiber has carried another link's signal, up to the limit's worth of intact rows can be lost too, as part of the gap.
- Clocks, positions and error counts go up to 2^62, which is 14 years at 10 Gb/s on a lane. Past that, either end panics.
