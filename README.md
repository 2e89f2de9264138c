# lanealign
This package is for a sender that spreads one stream of bytes over several fibers, such as a neutrino telescope on the seabed. The fibers may be plugged in in any order, and each delays its signal by a different amount. A `Receiver` takes the raw bits from up to 32 of them, and gives you back the original bytes.

When something goes wrong, it tells you which bytes were lost and which fiber is at fault. It can also repair flipped bits, and warn you of a fiber that's fading. The package includes the `Sender`, and a simulated cable to put between the two.

Read as far as "When the link stops" to use it. After that come [its limits](#limits), and [what's proved and what's only tested](#whats-proved).

## A first program
In your own project, run `stet add DIR telescope/lanealign`, where DIR is this folder. Save this as first.stet, and run it with `stet run first.stet`.

```stet
import telescope/lanealign { Receiver, Sender }
import telescope/lanealign/cable { Strand }

fn main() {
  // Spread a message over two lanes. Each run of a sender needs an id of its own.
  var sender = Sender(2, stream_id: Random.below(1 << 32)), lanes = List.filled(2, List<u8>())
  sender.send("a muon went by", edit lanes)

  // The cable crosses the lanes, and makes one of them 1,234 bits late.
  fibers = cable.carry(lanes, [Strand { lane: 1, delay: 1234 }, Strand { lane: 0 }])

  // This receiver allows one fiber to be up to 2,000 bits behind another.
  var receiver = Receiver(2, max_delay: 2000)
  receiver.receive([fibers[0][..], fibers[1][..]], event => match event {
    :bytes(bytes) => Console.print(bytes.utf8_lossy())
    :aligned => Console.print("aligned")
    :stalled(position) => Console.print("stalled at byte {position}")
    :gap(gap) => Console.print("lost {gap.size} bytes from byte {gap.position}")
    :rewound(position) => Console.print("the sender went back to byte {position}")
    :status(health) => Console.print("fiber {health.fiber} is {health.status.name}")
  })
}
```

It prints:

```text
fiber 1 is ok
fiber 0 is ok
aligned
a muon went by
```

For a longer example, run `stet run demo/main.stet` in this folder. It shows a link with a dark fiber and an overlong one, and then a fading fiber that loses nothing.

## Sending and receiving
A *lane* is one of the sender's outputs, and a *fiber* is one of the receiver's inputs. The stream travels in *rows*, and a row is one *frame* on each lane. A frame takes 1,056 bytes on the wire, and holds up to 992 bytes of the stream. A row is delivered whole or not at all.

1. **Give each new sender its own id,** from 0 to 2^32 - 1, which neither another sender nor an earlier run of this one has used. Either draw it at random on each start, as above, or put the sender's own number in the high bits and a saved count of its starts in the low ones. Ids have no order.
2. **Sample every fiber from the same moment and at the same rate,** even while it's dark. A delay then shows as extra bits in front of that fiber's signal.
3. **Choose `max_delay`,** which is how many bits a fiber may be behind the earliest one. This page calls it *the limit*. Keep it close to what your cable needs, since [a generous limit has a price](#lost-rows).
4. **Call `receive` with the next chunk of each fiber,** as often as you have more. It calls your function, `visit`, with each event. `visit` can't fail, so handle a full disk or any other failure inside it.

| Event | What it means |
|-|-|
| `bytes` | This is the next part of the stream. |
| `aligned` | The fibers have lined up, for the first time or after a stall. |
| `stalled` | Delivery has stopped at this position. |
| `gap` | These bytes are lost, and the stream goes on after them. |
| `rewound` | The stream has gone back to this position. It goes back to 0 when the id changes, as at a restart, and a `gap` follows if you missed the start of the new stream. |
| `status` | A fiber's status has changed, or it has started or stopped fading. |

| Call | What it does |
|-|-|
| `Sender(lane_count, stream_id, has_repair)` | Makes a sender. Repair is off unless you say. |
| `send(bytes, edit lanes)` | Appends each lane's signal to its list. |
| `idle(rows, edit lanes)` | Sends empty rows, which keep the lanes lit while there's nothing to send. |
| `row_size()` | Says how many bytes of the stream fill one of a sender's rows. |
| `Receiver(lane_count, max_delay, max_lead)` | Makes a receiver. `max_delay` can be up to 2^30. `max_lead` is how many more bytes one fiber may have been given than another, and is 4,096 unless you say. |
| `receive(chunks, visit)` | Takes a chunk of any size for each fiber. If that would exceed `max_lead`, it takes nothing and fails with `InputBehind`, which names the fiber. |
| `push(fiber, chunk)`, `poll(visit)`, `waiting_for()` | Do the same in steps, for reading fibers on demand. `push` returns how many bytes fitted. |
| `health()` | Gives each fiber's status, lane, stream id, delay and error counts, and whether it's fading. |
| `position()`, `is_aligned` | Say how far the stream has got, and whether it's flowing. |
| `set_max_delay(bits)`, `max_delay` | Change the limit, and read it back. |

## Repair and fading
`Sender(4, stream_id, has_repair: true)` turns repair on for its whole stream. That costs 16 of each frame's 992 bytes, or 1.6%. A receiver needs no setting, and reads both kinds of stream.

Repair undoes *small damage*, which is up to four flipped bits in a frame, or any damage within 32 bits in a row. That's counted on the wire, over the frame and the 58 bits before it. Such a frame counts in both `good_frames` and `repaired_frames`.

| Flipped bits | Lost with repair off | With it on |
|-|-|-|
| 1 in 100,000, on 4 lanes | 28% | none of 400 MB |
| 1 in 100,000, on 12 lanes | 63% | none of 400 MB |
| The same on 4 lanes, but 1 in 10,000 on one of them | 66% | 0.16% |

With repair on or off, a fiber's `is_fading` turns on when 16 of its last 64 frames were repaired or damaged, and off after 256 in a row that were neither. At 1 flipped bit in 100,000 it comes and goes, and at 1 in 10,000 it stays on. It's only a warning, so a fading fiber can be `ok`, and the stream can flow.

Every 66-bit block of a frame begins with two *header* bits, by which the receiver finds the blocks' edges. With repair on, a frame with a wrong header counts toward fading too, but not as a repair.

## When the link stops
Bytes only come while every fiber is `ok`, so look at `health()` or the `status` events.

| Status | What's wrong with the fiber |
|-|-|
| `unlocked` | The receiver hasn't found its frames. It may be dark or noisy, or its signal has yet to arrive. |
| `wrong_lane_count` | Its sender has another number of lanes. |
| `wrong_stream` | The fibers have carried different streams for longer than the limit, and another stream is on at least as many fibers as this one's. |
| `duplicate_lane` | Another fiber carries the same lane of the same stream. |
| `late` | It's more than the limit behind the earliest fiber that isn't `early`. |
| `early` | It jumped more than the limit ahead of a working link. That's remembered until the link next aligns, through slips, lost locks and restarts. |

With every delay within the limit, no fiber is blamed when the sender restarts or pauses, or when your capture loses the same samples of every fiber. That holds beside a miswired fiber too. Once a fiber has been `early`, it doesn't get an untouched one blamed, however often it's mended or the sender restarts.

If the cable needs a different limit, call `set_max_delay` between any two other calls. It takes any limit that a new receiver would, and keeps the locks, totals, fading warnings, your position and `max_lead`. `health()` follows it at once. The call sends no event, so a changed status gets its event when the receiver next gets further in the signal, before any row.

- **If a higher limit makes every fiber `ok`,** you get `aligned`, a `gap` for what was missed, and at least every intact row of which no fiber had yet been given any part. Raising it further than the link needs costs none of those.
- **If the delays are still within a lower limit,** you lose nothing. Otherwise you get `stalled`, and the fibers that are too far behind are `late`. A lower limit isn't taken for a jump ahead.
- **Setting the limit that it already has** does nothing.

## Limits
### Wrong bytes
- **The checksum can miss.** Each frame's CRC-32C misses about one damaged frame in 2^32, and is no defense against forgery. With repair off, as few as four flips can be such a miss.
- **Streams that share an id can't be told apart,** however long the silence between them. Their rows can be mixed, or joined with no warning.

### Lost rows
- **A generous limit has a price.** After a fiber has carried another link's signal, up to the limit's worth of intact rows can be lost too. Three frames of such a signal cost 4 rows at a limit of 1,000 bits, but 99 at 1,000,000, where every fiber reads `ok` throughout.
- **Swapping two unevenly delayed fibers and swapping them back loses intact rows,** as part of the gap. With one fiber 200,000 bits behind, a swap that lasts three frames costs 28 rows.
- **A stream that never gives a whole row is lost with no event of its own.** If a fiber is dark for all of the second of three streams, you get the first, one `rewound` and the third, with no `gap`.
- **A very short stream can cost a gap in the next one.** NOTES.md says when.
- **Raising the limit can lose more rows than promised while the fibers carry different streams,** since ids don't say which stream to wait for. Any such loss is reported as a gap.
  - The receiver goes by the delay that it last measured between the two fibers. If that has changed unseen, you can lose as many rows as it changed by.
  - It has measured that delay if the two fibers began on the same stream, if one was on the other's stream just before its own, or if all the fibers were once on a stream together. Otherwise a frame waits no longer than it did before the raise. You can then lose the real delay's worth of rows, plus what the old limit would have cost.
- **Damage that isn't small nearly always costs its row,** even with repair on.
- **Repair can't always help a fiber to lock.** One flip at the same place in every frame does no harm, even to a stream's first byte. But small damage that keeps flipping two or more header bits can stop a fiber from locking, though it doesn't break a lock.

### Blame that comes late
A restart, a pause or lost samples reach the fibers at different moments, so the receiver waits before it blames one. Meanwhile that fiber reads `ok`.
- **`late` and `early` wait** until the other fibers have had time to show the same fault, and the fiber's delay reads 0 until then. On a link that was flowing, that takes at most three frames. On one that's already down, it can take as long as the limit.
- **`wrong_stream` waits** if the verdict depends on a fiber that has just lost its lock, has yet to lock or is on a new stream. That takes the limit and up to three frames of signal.

### Blame on the wrong fiber
A receiver only sees differences between fibers, so some faults look just like others.
- **A jump ahead that isn't seen makes the other fibers `late`.** It has to be seen against a fiber that's locked and hasn't moved since the link last delivered. It's missed if the link has never aligned, or if the sender restarts or all the others slip first.
- **If a restart hides which fiber moved,** the move is put down to the one that has been `early`.
- **A pause of exactly the bits that an `early` fiber dropped** looks as if that fiber was mended and all the others grew. So they're called `late`.
- **Samples that your capture adds to every fiber at one moment** can bring a brief false `late` or `wrong_stream`, if the delays are several frames long.
- **A sender that drops bits just after another break** can bring a brief false `late` or `early`.

### Calls and format
- **`visit` can't fail, or stop the call.** If you save the bytes, catch a full disk inside it. You'll still be handed the rest of that call's rows.
- **A call with the wrong number of chunks, or a fiber that doesn't exist, panics.** So does either end if one of its counters passes 2^62, which takes 14 years at 10 Gb/s on a lane.
- **The format isn't compatible with Ethernet,** though it borrows Ethernet's blocks and scrambler. It's described at the top of link/blocks.stet, link/frame.stet and link/repair.stet.

### Memory
For each lane, a receiver takes about 5 KB, plus a quarter of a byte for each bit of `max_delay`, plus twice `max_lead`. The program also has 256 KB of constant tables for repair.

`set_max_delay` replaces the fibers' queues one at a time, so the receiver then takes what a new one with that limit would. The exception is a fiber with more signal waiting than its new queue holds, as after `push` with no `poll`, or beside a fiber that's dark or now late. That signal is kept in extra memory, and `push` takes no more of that fiber, until what's left fits. The next `receive` that succeeds frees it, even with empty chunks.

### Speed
These are for four lanes, from main memory, on one Xeon core. They were up to 45% lower while the machine was busy. test/full_size.stet is the benchmark.

| | Repair off | Repair on |
|-|-|-|
| Sending | 1.6 GB/s | 0.85 GB/s |
| Receiving a clean link | 3.9 GB/s | 3.3 GB/s |
| Receiving a flip or a burst in every frame | | 1.5 GB/s |
| Receiving four flips in every frame | | 1.2 GB/s |

A miswired link is slower. On 32 lanes, two senders take about twice as long, and 17 or more take up to 20 times as long. With a limit of many frames, that many senders can take far longer.

## What's proved
What's proved holds for every input, while what's tested holds for the inputs that were tried. In short, it's proved that no signal can crash or hang the receiver or make it grow, and that the main steps inside it are right. **That the whole stream comes out, and that those steps' results reach you in events and in `health()`, is only tested.**

**No crash, hang or growth**
- Whatever arrives, `receive`, `push`, `poll`, `waiting_for` and `health` finish, and don't panic until a counter passes 2^62. All but `health` never allocate. That's for a `visit` that does nothing, and for calls that give a valid fiber or a chunk for each. That a forged frame can't fill a counter is only tested. How long the calls take is only measured.
- `receive` fails exactly when its input would exceed `max_lead`, and then changes nothing. Otherwise it takes every byte, so a queue is never too small.

**The right bytes**

A frame's *marker* says which stream, row and lane it belongs to.
- A frame reads back as it was written, at any bit offset, if its bits and the block before it arrive intact.
- A row comes back whole when it's split into a frame for each lane, and those are put together again in any order.
- With repair off, a frame that's read is kept exactly when it has a valid marker, passes its checksum and has under 16 wrong headers. Its marker and bytes are kept unchanged.
- With repair on, a frame is only kept if it has under 16 wrong headers, and passes its checksum after any repair. It gets one try at that. That a frame which should pass is kept, whether it's intact or has small damage, is only tested.
- A row is only put together while every fiber is locked and holds a different lane of it, and those frames arrived within the limit of each other. Each byte of the row is then taken from its own lane's frame.
- No row is made from streams with different ids, or from frames with repair on and off.
- A fiber's queue takes all that fits, and keeps its bytes in order.

No proof joins these steps into a whole stream. It's only tested that the sender builds its frames this way, that a fiber locks in time, and that a good frame is kept until the rest of its row comes.

**Locks**
- A block's edge could be at any of 66 places. A search finds a frame exactly when just one of them has 64 valid headers in a row, or just one has at least 63 of them, and a marker follows on it. That's a block with a marker's header, or the only one of 128 without a data block's.
- A fiber loses its lock exactly at 16 wrong headers in a frame, or at the third damaged frame in a row.

**Gaps**
- Within one stream, each row is classed correctly as following on, coming after a gap or going back, and a gap is exactly the bytes between two rows. A row that comes twice never passes for the next one.
- A stream is taken for a new one exactly when its id differs from the last delivered row's, and is then counted from byte 0.

Noticing a stall, and remembering the last row through it, are only tested.

**Blame**

Delays are only compared between fibers of one stream. A new verdict has to wait while a restart, a pause or lost samples could explain it. When it waits, and that the wait ends, are only tested. Apart from that wait:
- A fiber is `early` in just two cases:
  - It's more than the limit ahead of a fiber that hasn't moved since the link last worked, and whose delay then was within the present limit.
  - It's a *suspect*, and is more than the limit ahead of a fiber that would be `ok` with the suspects left out. A suspect has been called `early` since the link last aligned, and isn't known to be back in its place.
- Delay is measured from the earliest fiber that isn't `early`, and a fiber is `late` exactly when its delay is over the limit.
- No fiber is `late` or `early` if all are within the limit of each other. Nor is one that worked within it and hasn't moved, or that would be `ok` with the suspects left out.
- A fiber only becomes `wrong_stream` if its stream has run beside another for longer than the limit. Once that fiber has itself run so long, it's `wrong_stream` exactly when another stream is on at least as many fibers. That last part isn't proved just after another fiber has left its stream, as in a restart.

These rules work from what the receiver has recorded of each fiber. It's only tested that the record is right and up to date: when its last good frame came, whether it's wired right and has a vote, whether it has moved or is a suspect, and how long it has carried its stream.

**Fading**
- As frames are counted, fading starts exactly when 16 of the last 64 were repaired or damaged, and stops exactly after 256 in a row that were neither. A clean frame never starts it, and a repaired or damaged one never stops it.
- A frame counts toward fading exactly as it counts in the totals, except that with repair on, a wrong header counts like a repair.

Which frames count as repaired is only tested. So is that the warning lasts while a fiber searches for its lock.

**Changing the limit**
- `set_max_delay` finishes without a panic, and you read back what you set. It keeps `max_lead`, your position, and each fiber's lock, totals, fading and waiting signal. With the limit that it already has, it changes nothing at all.
- Each queue then takes the memory that a new receiver's would, unless it has more signal waiting than fits. After a `receive` that succeeds, none has.

It's only tested that health follows the new limit at once, including whether a higher one clears `wrong_stream`. So are the rows that you then get.

## What's only tested
- The original bytes come out, for any lane order, delays within the limit and chunk sizes. The sender and the block reader are also compared with a version that works a bit at a time.
- Small damage costs no byte and no lock. The tests try one flip at every place, two at every distance, bursts at every place, and random damage to every frame of up to 32 lanes. link/repair.stet says why it works for all of it.
- A fiber locks again after damage, and the link comes back. That it locks in time with a flip in every frame is tried at every place.
- Under random flips, noise, darkness, long outages, pauses, slips, swaps and restarts, with repair on or off, every byte is right and in its place, every gap is reported, and the events don't depend on the chunks. Each `status` and `rewound` is checked against what really happened to the fibers.
- The same checks pass while the limit changes at random, and limits that the delays are within cost no byte.
- The blame matches a simple model, as fibers get longer and shorter, the limit changes and the sender restarts.
- A fiber that has been `early` gets no untouched one blamed, through repairs, relapses, darkness and restarts.
- A higher limit gives the rows that it promises, however many restarts a fiber is behind, and after a fiber has had another link's signal.
- Restarts, darkness, pauses and lost samples get none of a sender's fibers blamed, even beside fewer of another's, and true verdicts still come.
- A restart with every delay within the limit gets nobody blamed, and costs nothing of the new stream, except after the very short stream that's listed under the limits.

## What's checked at run time
Each frame's checksum is checked before it's delivered. With repair on, each frame also has to pass repair's own 128 check bits, after any repair.

## Changing the package
NOTES.md has the rules that must always hold, and the finer ones that this page leaves out. Check a change with `stet prove --thorough` and then `stet test --thorough --scripts`. Most claims are beside their code, and those that span several calls are in proved.stet.

| To change | Look in link/ at | Its tests are in tests/ under |
|-|-|-|
| The format, locking or repair | blocks, frame, repair, fiber | locking, repair, forgery |
| Which rows come | deskew, restart, progress | alignment, gaps, pauses, restarts |
| What's remembered of a fiber | past, run, place | blame/ |
| What `health()` says | monitor, health, wiring, fading | health, fading |
| `wrong_stream` | rivals, allowances | blame/wrong_stream, blame/shared_breaks |
| `late` and `early` | lateness, trust, blame, breaks, allowances | blame/ |

The public calls are in lanealign.stet, and receive, set_limit and random_faults test them. Some modules also have tests of their own beside them. tests/helpers has the shared helpers, and no tests.
