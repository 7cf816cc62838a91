# Notes

## Open questions
- **Which station asks for a handoff?** The spec says only that stations do. Here it's the station
  that has the lot, since it knows when its work is done. The crusher also asks for a waiting lot.
- **May two lots of one grower share a machine?** The spec speaks of "the previous grower's batch".
  Here every lot waits for the one before it, whoever grew it.
- **What if a batch is spoiled, or a station's terminal breaks?** The spec gives no override, so
  there's none. Someone has to sign in as that station, and send its handoffs and confirmations.

## Rules that must always hold
1. **My olives never go into a machine that still has someone else's batch.** A handoff is refused
   until that machine has confirmed that the batch is gone, and the refusal names the lot in the way.
2. **A machine looks empty only after its own station has confirmed the very lot that was in it.** A
   late or repeated confirmation about an earlier lot frees nothing.
3. **A dropped connection, a restart or a power cut never makes an occupied machine look empty.**
   Whatever was answered with `OK` is kept.
4. **My lot visits the crusher, the malaxer and the decanter in that order,** once each.
5. **When two requests race for one machine, only one wins.**
6. **My lot stays mine.** Only the operator registers lots, and a lot's name is never given to
   another.
