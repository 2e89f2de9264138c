# Notes

## Rules that must always hold
1. However the fibers are plugged in, and with any delays within the limit, I get exactly the bytes that were sent.
2. With repair on or off, I never get damaged or misplaced bytes, or any bytes while a lane is known to be unlocked. No row mixes streams with different ids, or frames with repair on and off.
   *Limit:* damage is only caught as far as a 32-bit checksum can tell, and streams that share an id can't be told apart.
3. No byte goes missing silently. I'm told when delivery stops, when it goes on with another stream, and exactly which bytes were lost, however long the link was down.
   *Limit:* I'm not told how much an old stream sent after it stalled, or of a stream that never gave a whole row.
4. Excess delay is reported against the fiber that caused it, however long it is, and stays so. Until the link next aligns, a fiber that has been `early` never gets an untouched one blamed, however often it's mended or the sender restarts.
   *Limit:* a jump ahead has to be seen against a fiber that hasn't moved, or else the others are `late`. They're also `late` after a pause of exactly the bits that an `early` fiber dropped. A move that a restart hides is put down to the fiber that has been `early`.
5. With every delay within the limit, a restart, a pause or lost samples that affect all of a sender's fibers alike get none of them blamed.
   *Limit:* samples that a capture adds, or bits that a sender drops just after another break, can bring a brief false verdict.
6. How I cut the input into chunks makes no difference to what I get.
7. Nothing that arrives on a fiber can crash the receiver, hang it or make it use more memory.
   *Limit:* either end panics when one of its own counters passes 2^62.
8. With repair on and the fibers locked, small damage costs me no byte and no lock, even in every frame of every fiber.
9. Setting the limit clears no lock, total or fading warning, and doesn't move my position in the stream. Setting the value that it already has makes no difference at all.
10. If a higher limit makes every fiber `ok`, I get every intact row of which no fiber had yet been given any part, however much further it's raised than the link needs.
    *Limit:* where the fibers carry different streams, rows can be lost, as a reported gap, if the delay between them was never measured or has changed unseen.

## Other rules
- The wire format is the package's own: Ethernet's 66-bit blocks and its scrambler, on each lane separately, and a marker with a clock and a stream id. A frame carries 992 bytes in its 1,056, or 976 with repair on.
- The caller sets the limit on delay, in bits, and can change it between any two calls. *The limit* is always the latest one.
- Setting the limit sends no event, and health follows it at once. A changed status gets its event when the receiver next gets further in the signal, before any other event. So a limit that's set and put back before then brings no event and costs no row.
- If a higher limit makes every fiber `ok`, I get `aligned`, a `gap`, and at least every intact row of which no fiber had yet been given any part. README.md gives the limit of that, where the fibers carry different streams.
- After the limit is set, the receiver takes the memory that a new one would, plus the waiting signal of any fiber that has more than fits. That fiber takes no more until what's left fits, and the extra memory is then freed.
- A fiber locks when just one of the 66 possible edges has 64 valid headers in a row, or else just one has 63 of the 64, and the next frame passes its checksum. If no block has a marker's header, the only one with an invalid header is taken for the marker. Data that's crafted to imitate headers can put off a lock for as long as it lasts, but can't break one.
- A fiber loses its lock at 16 wrong headers in one frame, or at three damaged frames in a row. Less damage than that leaves it `ok`, and only shows in its counts and as a gap.
- A damaged frame costs its whole row. A flipped bit in a frame's last 58 also costs the next row, since the descrambler spreads it.
- Damage is *small* if it's at most four flipped bits, or lies within 32 bits in a row, counted on the wire over a frame's 8,448 bits and the 58 before them. With repair on, such a frame is good in every rule and total, and can confirm a lock. Its wrong headers count as ever. One flip in each frame never keeps a fiber from locking, but more that hit its headers can.
- Worse damage is repaired exactly, or else the frame is damaged. A repaired frame has to pass its checksum too, and gets one try at it.
- A frame counts as repaired if any bit but a header's was put right, even one that's only there for repair. So a flipped bit in a frame's last 58 makes two repaired frames.
- A stream's first frame is scrambled against bits that were never sent, so a fiber that's still locked at a restart counts it as damaged, with repair on or off. Its row is empty.
- A fiber becomes fading when 16 of its last 64 frames were repaired or damaged, even if it hasn't had 64, and stops after 256 in a row that were neither. With repair on, a good frame with a wrong header counts here as if it were repaired. Only frames that go into its totals count. Lost locks and restarts clear nothing.
- Fading isn't a status, and changes neither delivery nor blame. Each change of it brings a `status` event, before the row of the frame that caused it. If that frame changes the status too, one event tells of both.
- A stream starts with eight empty rows, so that a receiver that's already listening gets its first byte. One that starts later reports what it missed as a gap from byte 0.
- `stalled` comes as soon as a row is missed, and `gap` when the link is back and the size is known. If only empty rows were missed, there's no `gap`. A link that has never aligned doesn't report `stalled`.
- The id alone says whether the sender restarted, however long the silence or the delay. Whatever the old stream sent after the stall is lost, and its size isn't known. A stream that never gives a whole row brings no `rewound` of its own.
- Rows of one id that come again on every fiber are `rewound` to their own position.
- Streams that share an id are one stream for `rewound` and for every status, even if only one has repair on. So side by side they give nothing, and no fiber is `wrong_stream`.
- Delays and `duplicate_lane` only compare fibers that are locked on one stream at the same time. Until a very late signal arrives, its fiber is `unlocked` and not `late`. A `late` or `early` fiber is `ok` while it has none to be compared with, as when a restart has yet to reach them all.
- A fiber only becomes `late` or `early` going by fibers that have been read past its last break in good frames, and past whose own it has been read. Until then it's `ok`, with a delay of 0. README.md says how long that can take.
- Blame is measured from the earliest fiber that isn't `early`. Each fiber that's more than the limit behind it is `late`, even if that's most of them.
- A fiber becomes `early` when it's more than the limit ahead of one that's just where it last worked. That sticks until the link next aligns, through slips, lost locks and restarts: it's `early` whenever it's more than the limit ahead of a fiber that would be `ok` with all such fibers left out.
- A fiber that's just where it last worked is never `late` or `early`, and if it was seen back there, a restart doesn't make it `early` again. But until the link aligns, a slip can, in any stream. So can a change in the delays that's hidden by a restart, since that's put down to the fiber that has been `early`.
- A fiber doesn't count as being where it last worked if that place was more than the present limit behind the earliest fiber's. So a lower limit makes it `late`, and it makes no other `early`.
- When different streams run side by side for longer than the limit, a fiber is `wrong_stream` unless its stream is on more fibers than any other is. Only locked fibers with the right lane count are counted, and one that has been `early` since the link last aligned can't make one that hasn't `wrong_stream`. The time is measured between good frames, and starts again with a new id, or after a break of more than the limit and two frames. A `wrong_stream` fiber has no delay.
- To become `wrong_stream`, a fiber also has to be outvoted with every fiber that may be from its own sender counted in its favor. That's one whose stream hasn't yet run beside its own for longer than the limit. If that one is unlocked, it only counts for the limit and two frames, from when it lost its lock or from when this fiber last locked or slipped. If it was on this fiber's stream, a damaged frame here starts that time again too.
- A `wrong_stream` fiber stays so through restarts while it's outvoted, unless the limit is raised to the time that it's known to have run beside another stream. Across a restart, that's only remembered against one rival fiber at a time. A break is judged by the limit at the time that it ends.
- For as long as the limit, a fiber that has changed streams still counts in favor of those on its old one. With a delay past the limit, the two streams can run side by side for long enough, and then on two lanes both fibers are `wrong_stream` until the restart has reached both, unless one is to blame as `early`.
- A fiber reads nothing while it holds a frame, which can be for as long as the limit. So its status can be that old, or as old as an earlier limit until what was waiting has been read, and two fibers that are swapped can be `duplicate_lane` meanwhile. After a fiber has carried another link's signal, up to the limit's worth of intact rows can be lost too, as part of the gap.
- Which of two streams is the newer is only ever guessed under the lowest limit at which the link has been down, as it is before it first aligns. Any higher limit counts as raised, and doesn't make a wrong guess cost more.
- Before the link has ever aligned, a stream that was only seen on fibers which are late by more than its whole length is taken for the newer of two. Up to twice the limit's worth of the next stream is then lost, and reported as a gap. The same can happen later if the delays change by more than a stream's length.
- Clocks, positions and error counts go up to 2^62, which is 14 years at 10 Gb/s on a lane. Past that, either end panics.
