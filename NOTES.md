# Notes
README.md explains the terms. *The limit* is always the latest `max_delay`.

## Rules that must always hold
1. However the fibers are plugged in, and with any delays within the limit, I get exactly the bytes that were sent.
2. With repair on or off, I never get damaged or misplaced bytes, or any bytes while a lane is known to be unlocked. No row mixes streams with different ids, or frames with repair on and off.
   *Limit:* damage is only caught as far as a 32-bit checksum can tell, and streams that share an id can't be told apart.
3. No byte goes missing silently. I'm told when delivery stops, when it goes on with another stream, and exactly which bytes were lost, however long the link was down.
   *Limit:* I'm not told how much an old stream sent after it stalled, or of a stream that never gave a whole row.
4. Excess delay is reported against the fiber that caused it, however long it is, and stays so. Until the link next aligns, a fiber that has been `early` never gets an untouched one blamed, however often it's mended or the sender restarts.
   *Limit:* a jump ahead has to be seen against a fiber that hasn't moved, or else the others are `late`. They're also `late` after a pause of exactly the bits that an `early` fiber dropped. A move that a restart hides is put down to the fiber that has been `early`.
5. With every delay within the limit, a restart, a pause or lost samples that affect all of a sender's fibers alike get none of them blamed.
   *Limit:* samples that a capture adds, or bits that a sender drops just after another break, can bring a brief false verdict.
6. How I cut the input into chunks makes no difference to what I get.
7. Nothing that arrives on a fiber can crash the receiver, hang it or make it use more memory.
   *Limit:* either end panics when one of its own counters passes 2^62.
8. With repair on and the fibers locked, small damage costs me no byte and no lock, even in every frame of every fiber.
9. Setting the limit clears no lock, total or fading warning, and doesn't move my position in the stream. Setting the value that it already has makes no difference at all.
10. If a higher limit makes every fiber `ok`, I get every intact row of which no fiber had yet been given any part, however much further it's raised than the link needs.
    *Limit:* where the fibers carry different streams, rows can be lost, as a reported gap, if the delay between them was never measured or has changed unseen.

## Other rules
**Locks and damage**
- A fiber only locks once the frame that a search found passes its checksum, after any repair. Data that's crafted to imitate headers can put off a lock for as long as it lasts, but can't break one.
- Damage that doesn't cost a fiber its lock leaves it `ok`, and only shows in its counts, its fading and a gap.
- A frame counts as repaired if any bit but a header's was put right, even one that's only there for repair.
- A flipped bit in a frame's last 58 spreads into the next frame. So it costs two rows, or makes two repaired frames.
- A fiber that's still locked at a restart counts the new stream's first frame as damaged, with repair on or off. That frame's row is empty.
- Fading counts just the frames that go into a fiber's totals, even before there are 64 of them, and lasts through lost locks and restarts.

**Events**
- A stream starts with eight empty rows, so that a receiver that's already listening gets its first byte. One that starts later reports what it missed as a gap from byte 0.
- `stalled` comes as soon as a row is missed, and `gap` when the link is back and the size is known. If only empty rows were missed, there's no `gap`. A link that has never aligned doesn't report `stalled`.
- Rows of one id that come again on every fiber are `rewound` to their own position.
- A change of fading is reported before the row of the frame that caused it. If that frame changes the status too, one event tells of both.
- A status that a new limit has changed is reported before any other event. A limit that's put back before the receiver gets further in the signal brings no event, and costs no row.
- A fiber reads nothing while it holds a frame, which can be for as long as the limit. So its status can be that old, or as old as an earlier limit until what was waiting has been read. Two fibers that are swapped can be `duplicate_lane` meanwhile.

**`late` and `early`**
- Delays and `duplicate_lane` only compare fibers that are locked on one stream at the same time. So a very late fiber is `unlocked` until its signal arrives, and a `late` or `early` one is `ok` while it has none to be compared with, as when a restart has yet to reach them all.
- If a fiber that has been `early` is seen back where it last worked, a restart doesn't make it `early` again. Until the link aligns, a slip can, in any stream.
- If the limit is lowered below the delay at which a fiber last worked, that fiber is `late`, and makes no other `early`.

**`wrong_stream`**
- Only locked fibers with the right lane count have a vote. One that has been `early` since the link last aligned can't make one that hasn't `wrong_stream`. A `wrong_stream` fiber has no delay.
- How long two streams have run side by side is measured between their good frames. It starts again with a new id, or after a break of more than two frames and the limit, going by the limit at the time that the break ends.
- For as long as the limit, a fiber that has changed streams still votes for its old one. With a delay past the limit, a restart on two lanes can make both fibers `wrong_stream` until it has reached both, unless one is to blame as `early`.
- To become `wrong_stream`, a fiber has to be outvoted even with the vote of each fiber whose stream hasn't yet run beside its own for longer than the limit. If that one is unlocked, it only counts for the limit and two frames, from when it lost its lock or from when this fiber last locked or slipped. If it was on this fiber's stream, a damaged frame here starts that time again too.
- A `wrong_stream` fiber stays so through restarts while it's outvoted, unless the limit is raised to the time that it's known to have run beside another stream. Across a restart, that's only remembered against one rival fiber at a time.
- Streams that share an id are one stream for `rewound` and for every status, even if only one has repair on. So side by side those two give nothing, and no fiber is `wrong_stream`.

**Which stream is the newer**
- That's only ever guessed under the lowest limit at which the link has been down, as it is before it first aligns. Any higher limit counts as raised, and doesn't make a wrong guess cost more.
- Before the link has ever aligned, a stream that was only seen on fibers which are late by more than its whole length is taken for the newer of two. Up to twice the limit's worth of the next stream is then lost, and reported as a gap. The same can happen later if the delays change by more than a stream's length.
