# Notes

## Open questions
- **What's on the wire?** SPEC.md gives no format. The package uses Ethernet's 66-bit blocks and its scrambler, on each lane separately, and a marker of its own. Ethernet's marker has no clock, so a lane that's late by a whole marker period would look punctual.
- **What's the limit on delay?** SPEC.md gives no number, so the caller chooses it, in bits.
- **Who caused an excess delay?** A receiver only sees differences between lanes. It blames each lane that's more than the limit behind the earliest one, even if that's most of them. The exception is a lane that jumps ahead of a link that was working, which is blamed for being early.

## Rules that must always hold
1. However the fibers are plugged in, and with any delays within the limit, I get exactly the bytes that were sent.
2. I get nothing while a lane is known to be unlocked.
3. No byte goes missing silently: I'm told when delivery stops, and exactly which bytes were lost.
4. Excess delay is reported against the lane that caused it, however long it is.
5. I never get damaged bytes, or bytes in the wrong place, as far as a 32-bit checksum can tell.
6. How I cut the input into chunks makes no difference to what I get.
7. Nothing that arrives on a fiber can crash the receiver, hang it or make it use more memory.
