# Reviews

## 2027-01-08, at 3a9ae17
I found three bugs, all in unusual cases. I saw no wrong or misplaced byte, no unreported loss and no panic.

### What I tried
All of it was through the public calls, from programs that aren't committed.
- README's example in a project of its own, and the demo.
- 58,000 random links of 2 to 4 lanes, with flips, darkness, slips, pauses, restarts and raised limits. I checked each byte and gap, which intact rows were lost, and whether a fiber was blamed with no delay over the limit.
- 1,500 links of 1 to 32 lanes with repair on, small damage in 1.5 million frames, delays right at the limit, and changing limits. Some sent zeros, ones or the link's own signal as their data. None lost a byte.
- Memory and speed at limits up to 2^30, and the gaps listed below.

### Bugs, worst first
Unless a case says otherwise, it has 2 lanes with no delay, a limit of 1,000 bits, and streams of 200 full rows with repair off. Frames and *at frame N* are as in TICKET.md.

**1. Raising the limit can lose rows that are promised, and the higher it's raised, the more are lost.**

*Input:* Streams 1, 2 and 3 send 2, 2 and 200 full rows, back to back. Fiber 1 is 200,000 bits behind, and nothing is damaged. At frame 30 both fibers are `wrong_stream`. Set the limit to 1,000,000, which makes both `ok`, and give the rest.

*Right answer:* `aligned`, a `gap` from byte 0 of at most 2 rows (3,968 bytes), and the rest of stream 3. The ticket, README.md and NOTES.md all promise every intact row of which no fiber had yet been given any part. NOTES.md's exception is for a stream that was only seen on late fibers, but fiber 0 locked on all three.

*What it did:* The `gap` is 115 rows (228,160 bytes). Set to 200,000, it's 20 rows. Set to 2^30, no row comes at all, and at frame 227 both fibers still read `ok`.

*A second input:* The limit is 10,000. Fiber 0 has stream 1. Fiber 1 is 5,000 bits behind, and has stream 2's frames 0 to 29 and then stream 1's from frame 30 on. Left alone, the gap is 23 rows. Setting the limit to 1,000,000 at frame 30 makes both fibers `ok`, and the gap 111 rows. NOTES.md does allow a loss after another link's signal, but the promise on raising the limit makes no such exception.

**2. A fiber that's within the limit is briefly called `late`.**

*Input:* The sender pauses for 660 bits, so both lanes gain that many zeros at bit 4,000 of frame 20. Lane 1's frames 15 to 19 are zeros, and fiber 1 is 900 bits behind throughout.

*Right answer:* Neither fiber is ever `late`, since neither is ever more than 1,000 bits behind the other. That's what a pause of 661 bits gives.

*What it did:* A `status` event says that fiber 1 is `late`, with a delay of 1,560. Another makes it `ok` within a frame, so it's only a false alarm.

**3. With a large limit, a miswired link can be far slower than README.md says.**

*Input:* 32 lanes, with 500 full rows from each sender (17 MB in all), in chunks of 4,096. Fiber i has lane i of stream i, or of stream i % 2 for two senders.

*Right answer:* README.md says about twice a clean link's time for two senders, and up to 20 times for 17 or more. A clean link took 9 ms at each limit.

*What it did:* With a limit of 1,000,000, two senders took 45 ms, and 32 took 1.0 s. With 2^30, they took 140 ms and 3.9 s, which is over 400 times as long. This is unlikely at sea: with each fiber 30 bits behind the one before, 32 senders stayed within README's figure.

### Known gaps, for the owner to decide
README.md or NOTES.md allows each of these, and you've accepted some already. This is what they cost when I tried them.
- **A moment of another link's signal costs up to the whole limit.** Fiber 1 has another stream in just frames 20 to 22. That costs 4 rows at a limit of 1,000, and 99 at 1,000,000. At 2^30 the stream never came back in its 200 rows, and the rule allows about 127,000. At both large limits, every fiber reads `ok` throughout. README.md doesn't warn that a generous limit has this price.
- **So can a very short stream.** At a limit of 1,000,000, a stream of three frames that only the later fiber saw cost 121 intact rows of the next.
- **A fiber that's shortened while the sender is off gets the healthy ones blamed.** On 4 lanes, fiber 0 comes back 5,000 bits shorter after a restart. It's `ok`, and the other three stay `late`. A repair at sea could well go this way.
- **A mended fiber can keep another's blame.** Fiber 0 drops 5,000 bits at frame 20, fiber 1 gains 50,000 at frame 40, and fiber 0 gets 5,001 back at frame 60. Fiber 0 is one bit from where it worked, but stays `early` by 49,999, and fiber 1 is `ok`.
- **A dark fiber can read `ok` for as long as the limit.** At a limit of 1,000,000, fiber 1 goes dark at frame 20, and fiber 0 at frame 30. Fiber 0 is `ok` until frame 150.
- **Streams that share an id are joined with no warning.** A sender restarts with the same id after 5 rows, and the link is down for the new stream's first 5. The rest follows with no `rewound` or `gap`. And if two such streams run side by side, with repair on in just one, nothing comes and both fibers stay `ok`.
- **Memory lags behind a lower limit,** which is an open question in NOTES.md. On 4 lanes with one dark, lowering 2^30 to 1,000 left half of the program's 790 MB in use. An empty `receive` freed it.

## 2027-01-08, at a5eecfe
This second review looked where the first didn't. I found three more bugs, all in which fiber gets the blame, and all in unusual cases. I saw no unreported loss and no panic, and no wrong byte but for the known gap in the checksum.

### What I tried
All of it was through the public calls, from programs that aren't committed.
- 48,000 random links of 1 to 8 lanes, with restarts in mid-frame or beside another link's fiber, receivers that start late, lowered limits, swapped fibers, and samples lost on every fiber at once. I checked each row, gap and blame, and which intact rows were lost.
- 27,000 with delays and limits that cross each other in both directions, and fibers that repeat some of their signal.
- 28,000 of up to 32 lanes, miswired and replugged at random. `push` and `poll` gave the same events as `receive`, and the events agreed with `health()`. Unless a fiber was `early`, the final statuses and delays were a new receiver's.
- A 10 GB stream, empty sends, and the speed of dark, late and noisy links, which took under five times as long as clean ones.
- By calculation, every set of up to three flips in a frame. The checksum misses none.

### Bugs, worst first
The defaults are as in the first review.

**1. An `early` fiber whose fault comes back after a restart is `ok`, and a healthy one stays `late`.**

*Input:* On 3 lanes, streams 1 and 2 send 60 and 200 full rows, back to back. Fiber 0 drops 5,000 bits at frame 20, gains 5,000 zeros at frame 40, and drops 5,000 again at frame 100. Fiber 2 gains 3,000 zeros at frame 30, so the link never aligns again. Fiber 1 is untouched.

*Right answer:* Fiber 0 ends `early` by 5,000, fiber 1 `ok`, and fiber 2 `late` by 3,000, as they do with no restart. Rule 4 says so, and so does NOTES.md's rule that `early` sticks through restarts until the link next aligns. Of a fiber that was seen back in its place, it says that a restart doesn't make it `early` again, "but a slip can". README.md does excuse a jump that's first seen after a restart, but this fiber had already been called `early`.

*What it did:* From frame 103 to the end, fiber 0 is `ok`, fiber 1 is `late` by 5,000, and fiber 2 by 8,000. Fiber 1 is also blamed if fiber 2 is just dark in frames 30 to 119.

**2. A restart beside a miswired fiber can make a healthy fiber `wrong_stream`.**

*Input:* On 4 lanes, the limit is 200,000. Fibers 0 to 2 have stream 1's 100 full rows, 30 frames of zeros, and then stream 2. Fiber 2 is 200,000 bits behind. Fiber 3 has stream 9's lane 3 throughout.

*Right answer:* Only fiber 3 is ever `wrong_stream`. NOTES.md and README.md both say that a restart with every delay within the limit gets nobody blamed. The rule that only locked fibers are counted pulls the other way here, but not in the second input.

*What it did:* Fiber 2 is `wrong_stream` from frame 109 to frame 141.

*A second input:* The limit is 1,000, and stream 2 comes straight after stream 1's 20 full rows. The fibers' delays are 0, 1,000, 1,000 and 8,000, where the last is stream 9's. No lock is lost, yet fiber 0 is `wrong_stream` at frame 30, and `ok` at frame 31.

**3. Losing the same samples on every fiber can briefly make one `early`.**

*Input:* Fiber 1 is 500 bits behind. Bytes 21,120 to 22,175 are left out of both fibers' input, as when a capture overruns.

*Right answer:* A gap, and no blame, since the fibers are always 500 bits apart.

*What it did:* At frame 22, a `status` event says that fiber 1, the later one, is `early` by 7,948. It's `ok` at frame 23, and the gap is right. This is a false alarm like the first review's second bug, but it needs no dark fiber. Such losses brought a false `early` in 461 of 9,762 random links, and a false `late` in 36.

### Gaps, for the owner to decide
README.md or NOTES.md allows the first six. Neither mentions the last two.
- **With repair off, four flips can give wrong bytes with no warning.** Bits 310, 1,101, 2,914 and 5,751 of fiber 0's frame 20 are flipped. The row is delivered wrong, and no damaged frame is counted. Repair is off by default.
- **A whole stream can be lost with no `gap`.** Streams 1, 2 and 3 send 50 rows each, and fiber 1 is dark for all of stream 2. Apart from fiber 1's status, the events are those of one restart that lost nothing. None names stream 2, though fiber 0 was locked on it.
- **A restart with a moment of darkness clears a miswired fiber.** On 4 lanes with a limit of 1,000,000, fiber 3 is `wrong_stream`, and the sender is off for one frame between streams. All four then read `ok` for 117 frames, while nothing comes.
- **A change of limit can leave the blame on the wrong fiber.** After the ticket's case 6, going back to 1,000 makes the untouched fiber 1 `late`. And if fiber 1 gains 50,000 bits at frame 40, while fiber 0 is `early` for its 3,000, a limit of 5,000 leaves fiber 0 `early` and fiber 1 `ok`. With 5,000 from the start, it's fiber 1 that's `late`.
- **A restart hides a `late` fiber.** With fiber 1 200,000 bits behind, both fibers are `wrong_stream` for 24 frames.
- **A lock can be put off for good.** With repair on, one flip at bit 660 of each of fiber 1's frames costs all 200 rows, while at bit 6,600 it costs none. On one lane, data crafted to imitate headers kept a receiver that started late from getting any row, for 504 of 1,056 starting places.
- **Swapping two fibers and swapping them back loses intact rows.** The limit is 200,000, and fiber 1 is that far behind. The inputs are swapped at frame 40 and put back at frame 43. The gap is 28 rows, of which 19 came intact on both fibers, locked and within the limit. Darkness for the same time costs 8.
- **`visit` can't fail.** A caller that saves the bytes has to catch a full disk inside it, and can't stop the call from handing over the remaining rows.
