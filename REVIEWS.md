# Reviews

## 2027-01-08, at 3a9ae17
I found three bugs, all in unusual cases. I saw no wrong or misplaced byte, no unreported loss and no panic.

### What I tried
All of it was through the public calls, from programs that aren't committed.
- README's example in a project of its own, and the demo.
- 58,000 random links of 2 to 4 lanes, with flips, darkness, slips, pauses, restarts and raised limits. I checked each byte and gap, which intact rows were lost, and whether a fiber was blamed with no delay over the limit.
- 1,500 links of 1 to 32 lanes with repair on, small damage in 1.5 million frames, delays right at the limit, and changing limits. Some sent zeros, ones or the link's own signal as their data. None lost a byte.
- Memory and speed at limits up to 2^30, and the gaps listed below.

### Bugs, worst first
Unless a case says otherwise, it has 2 lanes with no delay, a limit of 1,000 bits, and streams of 200 full rows with repair off. Frames and *at frame N* are as in TICKET.md.

**1. Raising the limit can lose rows that are promised, and the higher it's raised, the more are lost.**

*Input:* Streams 1, 2 and 3 send 2, 2 and 200 full rows, back to back. Fiber 1 is 200,000 bits behind, and nothing is damaged. At frame 30 both fibers are `wrong_stream`. Set the limit to 1,000,000, which makes both `ok`, and give the rest.

*Right answer:* `aligned`, a `gap` from byte 0 of at most 2 rows (3,968 bytes), and the rest of stream 3. The ticket, README.md and NOTES.md all promise every intact row of which no fiber had yet been given any part. NOTES.md's exception is for a stream that was only seen on late fibers, but fiber 0 locked on all three.

*What it did:* The `gap` is 115 rows (228,160 bytes). Set to 200,000, it's 20 rows. Set to 2^30, no row comes at all, and at frame 227 both fibers still read `ok`.

*A second input:* The limit is 10,000. Fiber 0 has stream 1. Fiber 1 is 5,000 bits behind, and has stream 2's frames 0 to 29 and then stream 1's from frame 30 on. Left alone, the gap is 23 rows. Setting the limit to 1,000,000 at frame 30 makes both fibers `ok`, and the gap 111 rows. NOTES.md does allow a loss after another link's signal, but the promise on raising the limit makes no such exception.

**2. A fiber that's within the limit is briefly called `late`.**

*Input:* The sender pauses for 660 bits, so both lanes gain that many zeros at bit 4,000 of frame 20. Lane 1's frames 15 to 19 are zeros, and fiber 1 is 900 bits behind throughout.

*Right answer:* Neither fiber is ever `late`, since neither is ever more than 1,000 bits behind the other. That's what a pause of 661 bits gives.

*What it did:* A `status` event says that fiber 1 is `late`, with a delay of 1,560. Another makes it `ok` within a frame, so it's only a false alarm.

**3. With a large limit, a miswired link can be far slower than README.md says.**

*Input:* 32 lanes, with 500 full rows from each sender (17 MB in all), in chunks of 4,096. Fiber i has lane i of stream i, or of stream i % 2 for two senders.

*Right answer:* README.md says about twice a clean link's time for two senders, and up to 20 times for 17 or more. A clean link took 9 ms at each limit.

*What it did:* With a limit of 1,000,000, two senders took 45 ms, and 32 took 1.0 s. With 2^30, they took 140 ms and 3.9 s, which is over 400 times as long. This is unlikely at sea: with each fiber 30 bits behind the one before, 32 senders stayed within README's figure.

### Known gaps, for the owner to decide
README.md or NOTES.md allows each of these, and you've accepted some already. This is what they cost when I tried them.
- **A moment of another link's signal costs up to the whole limit.** Fiber 1 has another stream in just frames 20 to 22. That costs 4 rows at a limit of 1,000, and 99 at 1,000,000. At 2^30 the stream never came back in its 200 rows, and the rule allows about 127,000. At both large limits, every fiber reads `ok` throughout. README.md doesn't warn that a generous limit has this price.
- **So can a very short stream.** At a limit of 1,000,000, a stream of three frames that only the later fiber saw cost 121 intact rows of the next.
- **A fiber that's shortened while the sender is off gets the healthy ones blamed.** On 4 lanes, fiber 0 comes back 5,000 bits shorter after a restart. It's `ok`, and the other three stay `late`. A repair at sea could well go this way.
- **A mended fiber can keep another's blame.** Fiber 0 drops 5,000 bits at frame 20, fiber 1 gains 50,000 at frame 40, and fiber 0 gets 5,001 back at frame 60. Fiber 0 is one bit from where it worked, but stays `early` by 49,999, and fiber 1 is `ok`.
- **A dark fiber can read `ok` for as long as the limit.** At a limit of 1,000,000, fiber 1 goes dark at frame 20, and fiber 0 at frame 30. Fiber 0 is `ok` until frame 150.
- **Streams that share an id are joined with no warning.** A sender restarts with the same id after 5 rows, and the link is down for the new stream's first 5. The rest follows with no `rewound` or `gap`. And if two such streams run side by side, with repair on in just one, nothing comes and both fibers stay `ok`.
- **Memory lags behind a lower limit,** which is an open question in NOTES.md. On 4 lanes with one dark, lowering 2^30 to 1,000 left half of the program's 790 MB in use. An empty `receive` freed it.
