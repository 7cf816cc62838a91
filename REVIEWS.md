# Reviews

## 2027-01-06, of commit 5164927
**No bug found.** All of this was tried on the built server, over real sockets:
- 240,000 random requests against a new model written from README.md, with discards, closings and 420
  restarts that changed the malaxers. Every reply matched.
- 24 racing clients through 80 kills and stops. No `OK` was lost, and no lot got the same grant twice.
- Odd growers, lot names such as `any`, odd tokens in both forms of TOKENS, and lines that were at the
  size limit, slow or cut off.
- Records that were cut short, damaged, missing a file, reached through a link, or replaced while in use.
- 300,000 of the largest lots (52 s, 80 MB), full memory, failing writes, and floods from 3,000 visitors.
  The worst flood, of `DISCARD`, slowed each station's command to about a second.

### Gaps for the owner to decide
README.md or NOTES.md allows each of these, but each could hurt a user. The worst is first.

1. **The decanter can be given to the next lot while the last one may still be poured into it.** With A17
   in `malaxer`, malaxer2 gets `OK granted B4 decanter`. Before it pours, the operator discards B4, and
   the decanter, which really is empty, sends `CLEARED B4`. `HANDOFF A17 decanter` is then granted,
   with `malaxer2=B4` still in `MACHINES`. If nobody has told malaxer2, moldy paste joins A17's, though
   no station said anything false. Without the discard, the same early `CLEARED` is accepted too, and B4
   shows as `done`. Should a station's `CLEARED` wait until the machine before it has cleared that lot?
2. **Records that lose their end after a crash still start.** After `DISCARD C`, `HANDOFF A crusher` and
   `kill -9`, I cut those two entries off state.1. The server started, logged nothing about it, and
   showed `crusher=-` and C as `waiting`. Comparing `MACHINES` with the mill, as README.md advises, won't
   reveal that lost discard. After a clean stop, the same cut is refused. Should a start after a crash
   warn that the records need checking?
3. **A mistyped name acts on the other lot.** With A17 in the crusher, A17 typed for A71 gets
   `already_granted`, which means "pour". `DISCARD A17` typed for A71 ends A17 for good, even in a
   machine, and its reply doesn't show whose lot it was. Should those requests name the grower too?
4. **A closed malaxer can still be filled.** A resent `OPEN` undoes a later `CLOSE`, and the next `any`
   is granted that malaxer. A grant from before a `CLOSE` still gets `already_granted`. Is README.md's
   advice enough for someone who is washing it?
5. **Anyone on the network can keep a station out, or guess at tokens.** With 1,024 file descriptors, 447
   visitors got a reconnecting station `ERR busy`. None of 3,000 wrong tokens from loopback was limited.
   The owner has accepted the first already.

One thing that isn't documented: stop the server before you restore its records. An older state.1 that
was written over the live one within milliseconds of a save went unnoticed. Later commands got `OK`, and
the next start refused the records as damaged. From 50 ms after a save, they got `ERR unconfirmed`.

### What's called proved
In a scratch copy, `stet prove` still passed with these three slips. The program has none of them.
- `DISCARD` panics for a lot in the decanter. No claim rules out a panic.
- An accepted `CLEARED` is worded as `OK granted lot crusher`.
- A `DISCARD` that was saved is answered with `ERR bad_arguments`.

The proofs are also about the records, and not the fruit, as gap 1 shows.
