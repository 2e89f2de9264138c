# lanealign
Rebuilds one stream of bytes from up to 32 lanes, which may be unevenly delayed and plugged in in any order. The receiver finds each lane's 66-bit blocks, undoes its scrambling, and lines up the lanes' markers in fixed queues. It can repair flipped bits, and warns of a fiber that's fading. There's also a sender, and a simulated cable to put between them.

Add it with `stet add DIR telescope/lanealign`, where DIR is this folder.

```stet
import telescope/lanealign { Receiver, Sender }
import telescope/lanealign/cable { Strand }

fn main() {
  var sender = Sender(2, stream_id: Random.below(1 << 32)), lanes = List.filled(2, List<u8>())
  sender.send("a muon went by", edit lanes)

  // The lanes are crossed, and one is 1,234 bits late.
  fibers = cable.carry(lanes, [Strand { lane: 1, delay: 1234 }, Strand { lane: 0 }])

  var receiver = Receiver(2, max_delay: 2000)
  receiver.receive([fibers[0][..], fibers[1][..]], event => match event {
    :bytes(bytes) => Console.print(bytes.utf8_lossy())
    :aligned => Console.print("aligned")
    :stalled(position) => Console.print("stalled at byte {position}")
    :gap(gap) => Console.print("lost {gap.size} bytes from byte {gap.position}")
    :rewound(position) => Console.print("the sender went back to byte {position}")
    :status(health) => Console.print("fiber {health.fiber} is {health.status.name}")
  })
}
```

demo/main.stet shows a link with a dark fiber and an overlong one, and then a fading fiber that loses nothing. Build it with `stet build demo/main.stet -o tmp/demo`, and run tmp/demo.

## Calls
A *lane* is one of the sender's outputs, and a *fiber* is one of the receiver's inputs. Sample every fiber from the same moment and at the same rate, even while it's dark, so that a delay shows as extra bits in front of its signal.

| Call | What it does |
|-|-|
| `Receiver(lane_count, max_delay, max_lead)` | `max_delay` is how many bits a lane may be behind the earliest, up to 2^30. `max_lead` is how many more bytes one fiber may have been given than another: 4,096 unless you say. |
| `receive(chunks, visit)` | Takes a chunk of any size for each fiber, and calls `visit` with each event. If that would exceed `max_lead`, it takes nothing and fails with `InputBehind`, which names the fiber. |
| `push(fiber, chunk)`, `poll(visit)`, `waiting_for()` | The same in steps, for reading fibers on demand. `push` returns how many bytes fitted. |
| `health()` | Each fiber's lane, stream id, delay, error counts, whether it's fading, and its status: `ok`, `unlocked`, `late`, `early`, `duplicate_lane`, `wrong_stream` or `wrong_lane_count`. |
| `set_max_delay(bits)`, `max_delay` | Changes the limit on delay, up or down, and reads it back. |
| `position()`, `is_aligned` | How far the stream has got, and whether it's flowing. |
| `Sender(lane_count, stream_id, has_repair)`, `send(bytes, edit lanes)`, `idle(rows, edit lanes)` | Appends each lane's signal to its list. Call `idle` to keep the lanes lit while there's nothing to send. Repair is off unless you say. |
| `row_size()` | How many bytes of the stream fill one of a sender's rows. |

The stream travels in *rows*. A row is one frame on each lane, and a frame is 1,056 bytes on the wire for up to 992 of the stream, or 976 with repair on. A row is delivered whole or not at all. The format is described at the top of link/blocks.stet, link/frame.stet and link/repair.stet. It borrows Ethernet's blocks and scrambler, but isn't compatible with Ethernet.

For each lane, a receiver takes about 5 KB, plus a quarter of a byte for each bit of `max_delay`, plus twice `max_lead`. The program also has 256 KB of constant tables for repair.

## Changing the delay limit
`receiver.set_max_delay(5000)` takes any limit that a new receiver would, between any two other calls. It keeps the locks, totals, fading warnings, your position and `max_lead`. Setting the limit that it already has does nothing.

The call sends no event, but `health()` follows it at once. If a status has changed, its event comes when the receiver next gets further in the signal, before any row.

- **Raising it.** If that makes every fiber `ok`, you get `aligned`, a `gap` for what was missed, and at least every intact row of which no fiber had yet been given any part. Raising it further than the link needs costs none of them.
  - **The limit of that promise** is where the fibers carry different streams, since ids don't say which to wait for. After a raise, frames are given up in the order that they were sent, going by the delay that was last measured between the two fibers. If that has changed unseen, you can lose as many rows as it changed by.
  - A delay has been measured if the two fibers began on the same stream, if one was on the other's stream just before its own, or if all the fibers were once on a stream together. Otherwise a frame waits no longer than it did before the raise, and you can lose the real delay's worth of rows, plus what the old limit would have cost. Any loss is reported as a gap.
- **Lowering it.** If the delays are still within it, you lose nothing. Otherwise you get `stalled`, and the fibers that are too far behind are `late`.

The call replaces the queues, one at a time, so the receiver then takes what a new one with that limit would. **The exception is a fiber with more signal waiting than its new queue holds,** as after `push` with no `poll`, or beside a fiber that's dark or now late. That signal is kept in extra memory, and `push` takes no more of that fiber, until what's left fits. The next `receive` that succeeds frees it, even with empty chunks.

## Repair
`Sender(4, stream_id, has_repair: true)` turns repair on for its whole stream. That costs 16 of each frame's 992 bytes, or 1.6%. A receiver needs no setting, and reads both kinds.

It undoes up to four flipped bits in a frame, or any damage within 32 bits in a row. That's counted on the wire, over the frame and the 58 bits before it. Such a frame is good, and counts in both `good_frames` and `repaired_frames`. Worse damage nearly always costs its row.

A fiber with one flip at the same place in every frame still locks in time for a stream's first byte. Small damage that keeps flipping two or more header bits can stop it from locking, though it doesn't break a lock.

| Flipped bits | Lost with repair off | With it on |
|-|-|-|
| 1 in 100,000, on 4 lanes | 28% | none of 400 MB |
| 1 in 100,000, on 12 lanes | 63% | none of 400 MB |
| The same on 4 lanes, but 1 in 10,000 on one of them | 66% | 0.16% |

## Fading fibers
A fiber's `is_fading` turns on when 16 of its last 64 frames were repaired or damaged, and off after 256 in a row that were neither. With repair on, a frame with a wrong header counts here too, though not in `repaired_frames`. Each change brings a `status` event, even while the stream flows, and with repair on or off. It's only a warning, so a fading fiber can be `ok`. At 1 flipped bit in 100,000 it comes and goes, and at 1 in 10,000 it stays on.

## Speed
These are for four lanes, from main memory, on one Xeon core. They were up to 45% lower while the machine was busy. test/full_size.stet is the benchmark.

| | Repair off | Repair on |
|-|-|-|
| Sending | 1.6 GB/s | 0.85 GB/s |
| Receiving a clean link | 3.9 GB/s | 3.3 GB/s |
| Receiving a flip or a burst in every frame | | 1.5 GB/s |
| Receiving four flips in every frame | | 1.2 GB/s |

A miswired link is slower: on 32 lanes, two senders take about twice as long, and 17 or more take up to 20 times. With a limit of many frames, that many senders can take far longer.

## Stream ids
Give each new sender an id from 0 to 2^32 - 1, which neither another sender nor an earlier run of this one has used. Either draw it at random on each start, as above, or put the sender's own number in the high bits and a saved count of its starts in the low ones. Ids have no order.

When a row's id differs from the last delivered row's, you get `rewound` to 0, and then a `gap` for anything that you missed of that stream. The same id means the same stream, however long the silence. **Streams that share an id can't be told apart,** so their rows can be mixed, or joined with no warning.

If the fibers carry different streams, you get nothing. Once that has lasted longer than `max_delay`, a fiber is `wrong_stream` unless its stream is on more fibers than any other is.

A restart or a pause beside a miswired fiber doesn't make a healthy one `wrong_stream`. For that, the verdict waits while it hangs on a fiber that has just lost its lock, has yet to lock or is on a new stream. That wait is the limit and up to three frames of signal.

## Which fiber is to blame for a delay
A fiber that's more than `max_delay` behind the earliest is `late`. But one that jumps that far ahead of a working link is `early` instead, and that's remembered until the link next aligns. Lowering the limit isn't a jump.

A receiver only sees differences between fibers, so it has to see the jump against a fiber that's locked and hasn't moved since the link last delivered. If it never does, the others are called `late`. That happens if the link has never aligned, or if the sender restarts or all the others slip before the jump is seen.

With every delay within the limit, a restart, a pause or a capture overrun that affects every fiber alike gets none blamed. So a fiber that seems to have moved stays `ok`, with a delay of 0, until the others have been read past the same point. On a link that was flowing, that puts off a true verdict by at most three frames. On one that's already down it can take as long as the limit, since the same break could reach another fiber that much later.

Samples that a capture *adds* to every fiber at one moment aren't covered. With delays of several frames, they can still bring a brief false `late` or `wrong_stream`. So can a sender that drops bits just after another break, with `late` or `early`.

Once a fiber has been `early`, it never gets an untouched one blamed until the link next aligns, however often it's mended or the sender restarts. The signal leaves two cases open. If a restart hides which fiber moved, it's taken to be that one. And a pause of exactly the bits that it dropped looks as if it was mended and all the others grew, so they're `late`.

## What's proved
The rules are in NOTES.md. The claims that span several calls are in proved.stet.

Most of the proofs are about single steps inside the receiver. **That their results reach you, in events and in `health()`, is only tested.**

**The right bytes**
- A frame reads back as it was written, at any bit offset, if its bits and the block before it arrive intact.
- A row comes back whole when it's dealt to the lanes, sealed, unsealed and gathered in any order.
- With repair off, a frame that's read is kept exactly when it has a valid marker, passes its checksum and has under 16 wrong headers. Its marker and bytes are kept unchanged.
- With repair on, a frame is only kept if it has under 16 wrong headers, and passes its checksum after any repair. It gets one try at that. That a frame which should pass is kept, whether it's intact or has small damage, is only tested.
- A row is only put together while every fiber is locked and holds a different lane of it, and those frames arrived within the delay limit of each other. Each byte of the row is then taken from its own lane's frame.
- No row is made from streams with different ids, or from frames with repair on and off.
- A fiber's queue takes all that fits, and keeps its bytes in order.

No proof joins these steps into a whole stream. It's only tested that the sender builds its frames this way, that a fiber locks in time, and that a good frame is kept until the rest of its row comes.

**Locks**
- A search finds a frame exactly when just one of the 66 edges has 64 valid headers in a row, or just one has at least 63 of them, and a marker follows on it. That's a block with a marker's header, or the only one of 128 without a data block's.
- A read loses the lock exactly at 16 wrong headers, or at the third damaged frame in a row.

**Gaps**
- Within one stream, each row is classed correctly as following on, coming after a gap or going back, and a gap is exactly the bytes between two rows. A row that comes twice never passes for the next one.
- A stream is taken for a new one exactly when its id differs from the last delivered row's, and is then counted from byte 0.

Noticing a stall, and remembering the last row through it, are only tested.

**Blame**

Delays are only compared between fibers of one stream. These verdicts are proved as they're first worked out. A new one is then held back while a restart, a pause or an overrun could explain it, and that step is only tested.
- A fiber is `early` in just two cases:
  - It's more than the limit ahead of a fiber that hasn't moved since the link last worked, and whose delay then was within the present limit.
  - It's a *suspect*, and is more than the limit ahead of a fiber that would be `ok` with the suspects left out. A suspect has been called `early` since the link last aligned, and isn't known to be back in its place.
- Delay is measured from the earliest fiber that isn't `early`, and a fiber is `late` exactly when its delay is over the limit.
- No fiber is `late` or `early` if all are within the limit of each other. Nor is one that worked within it and hasn't moved, or that would be `ok` with the suspects left out.
- A fiber only becomes `wrong_stream` if its stream has run beside another for longer than the limit. Once that fiber has itself run so long, it loses the vote exactly when another stream is on at least as many fibers. That last part isn't proved just after another fiber has left its stream, as in a restart.

These rules work from what the receiver has recorded of each fiber. It's only tested that the record is right and up to date: when its last good frame came, whether it's wired right, whether it has moved or is a suspect, and how long it has carried its stream.

**Fading**
- As frames are counted, fading starts exactly when 16 of the last 64 were repaired or damaged, and stops exactly after 256 in a row that were neither. A clean frame never starts it, and a repaired or damaged one never stops it.
- A frame counts toward fading exactly as it counts in the totals, except that with repair on, a wrong header counts like a repair.

Which frames count as repaired is only tested. So is that the warning lasts while a fiber searches for its lock.

**Changing the limit**
- `set_max_delay` finishes without a panic, and you read back what you set. It keeps `max_lead`, your position, and each fiber's lock, totals, fading and waiting signal. With the limit that it already has, it changes nothing at all.
- Each queue then takes the memory that a new receiver's would, unless it has more signal waiting than fits. After a `receive` that succeeds, none has.

It's only tested that health follows the new limit at once, including whether a higher one clears `wrong_stream`. So are the rows that you then get.

**No crash, hang or growth**
- Whatever arrives, `receive`, `push`, `poll`, `waiting_for` and `health` finish, and don't panic until a counter passes 2^62. All but `health` never allocate. That's for a `visit` that does nothing, and for calls that give a valid fiber or a chunk for each. That a forged marker can't fill a counter is only tested. How long they take is only measured.
- `receive` fails exactly when its input would exceed `max_lead`, and then changes nothing. Otherwise it takes every byte, so a queue is never too small.

## What's only tested
- That the original bytes come out, for any lane order, delays within the limit and chunk sizes. The sender and the block reader are also compared with a version that works a bit at a time.
- That small damage costs no byte and no lock. The tests try one flip at every place, two at every distance, bursts at every place, and random damage to every frame of up to 32 lanes. link/repair.stet says why it works for all of it.
- That a fiber locks again after damage, and that the link comes back. That it locks in time with a flip in every frame is tried at every place.
- That under random flips, noise, darkness, long outages, pauses, slips, swaps and restarts, with repair on or off, every byte is right and in its place, every gap is reported, and the events don't depend on the chunks. Each `status` and `rewound` is checked against what really happened to the fibers.
- That the blame matches a model, as fibers get longer and shorter, the limit changes and the sender restarts.
- That a fiber which has been `early` gets no untouched one blamed, through repairs, relapses, darkness and restarts.
- That the checks under random faults also pass while the limit changes at random, and that limits which the delays are within cost no byte.
- That a higher limit gives the rows that it promises, however many restarts a fiber is behind, and after a fiber has had another link's signal.
- That restarts, darkness, pauses and lost samples get none of a sender's fibers blamed, even beside fewer of another's, and that true verdicts still come.
- That a restart with every delay within the limit gets nobody blamed, and costs nothing of the new stream. NOTES.md gives a case in which a very short stream costs a gap in the next.

## What's checked at run time
Each frame's CRC-32C is checked before it's delivered, which misses about one damaged frame in 2^32, and is no defense against forgery. With repair off, as few as four flips can be such a miss. With it on, each frame also has to pass repair's own 128 check bits, after any repair. A call with the wrong number of chunks or a fiber that doesn't exist panics.
