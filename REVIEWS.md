# Reviews

## 2027-01-06, of commit 5164927
**No bug found.** All of this was tried on the built server, over real sockets:
- 240,000 random requests against a new model written from README.md, with discards, closings and 420
  restarts that changed the malaxers. Every reply matched.
- 24 racing clients through 80 kills and stops. No `OK` was lost, and no lot got the same grant twice.
- Odd growers, lot names such as `any`, odd tokens in both forms of TOKENS, and lines that were at the
  size limit, slow or cut off.
- Records that were cut short, damaged, missing a file, reached through a link, or replaced while in use.
- 300,000 of the largest lots (52 s, 80 MB), full memory, failing writes, and floods from 3,000 visitors.
  The worst flood, of `DISCARD`, slowed each station's command to about a second.

### Gaps for the owner to decide
README.md or NOTES.md allows each of these, but each could hurt a user. The worst is first.

1. **The decanter can be given to the next lot while the last one may still be poured into it.** With A17
   in `malaxer`, malaxer2 gets `OK granted B4 decanter`. Before it pours, the operator discards B4, and
   the decanter, which really is empty, sends `CLEARED B4`. `HANDOFF A17 decanter` is then granted,
   with `malaxer2=B4` still in `MACHINES`. If nobody has told malaxer2, moldy paste joins A17's, though
   no station said anything false. Without the discard, the same early `CLEARED` is accepted too, and B4
   shows as `done`. Should a station's `CLEARED` wait until the machine before it has cleared that lot?
2. **Records that lose their end after a crash still start.** After `DISCARD C`, `HANDOFF A crusher` and
   `kill -9`, I cut those two entries off state.1. The server started, logged nothing about it, and
   showed `crusher=-` and C as `waiting`. Comparing `MACHINES` with the mill, as README.md advises, won't
   reveal that lost discard. After a clean stop, the same cut is refused. Should a start after a crash
   warn that the records need checking?
3. **A mistyped name acts on the other lot.** With A17 in the crusher, A17 typed for A71 gets
   `already_granted`, which means "pour". `DISCARD A17` typed for A71 ends A17 for good, even in a
   machine, and its reply doesn't show whose lot it was. Should those requests name the grower too?
4. **A closed malaxer can still be filled.** A resent `OPEN` undoes a later `CLOSE`, and the next `any`
   is granted that malaxer. A grant from before a `CLOSE` still gets `already_granted`. Is README.md's
   advice enough for someone who is washing it?
5. **Anyone on the network can keep a station out, or guess at tokens.** With 1,024 file descriptors, 447
   visitors got a reconnecting station `ERR busy`. None of 3,000 wrong tokens from loopback was limited.
   The owner has accepted the first already.

One thing that isn't documented: stop the server before you restore its records. An older state.1 that
was written over the live one within milliseconds of a save went unnoticed. Later commands got `OK`, and
the next start refused the records as damaged. From 50 ms after a save, they got `ERR unconfirmed`.

### What's called proved
In a scratch copy, `stet prove` still passed with these three slips. The program has none of them.
- `DISCARD` panics for a lot in the decanter. No claim rules out a panic.
- An accepted `CLEARED` is worded as `OK granted lot crusher`.
- A `DISCARD` that was saved is answered with `ERR bad_arguments`.

The proofs are also about the records, and not the fruit, as gap 1 shows.

## 2027-01-06, a second review, of commit 063bdb8
**One bug found,** which takes an unusual kind of damage to the records.

### Bug: records that were blanked to a newline start as an empty mill
**Input.** On a new mill, send `REGISTER A17 Ana Ruiz`, `REGISTER B4 Bruno`, `DISCARD B4` and
`HANDOFF A17 crusher`. Stop the server, by SIGTERM or by a kill. Then blank the two files, as someone who
took them for old logs might, and start it without `--new-mill`:

    echo > data/state.0; echo > data/state.1
    DATA_THERE=1 tmp/main --listen 127.0.0.1:7000 --data data

**The right answer** is to refuse the start, as having no records (exit code 2) or damaged ones (4). Rule 11
of NOTES.md says that no machine looks empty because the server found no records, unless the owner said
that the mill is new. README.md says that only `--new-mill` makes records.

**What it did.** It logged `state wasn't in data, so a new empty one was created there`, and served.
`MACHINES` got `OK crusher=- malaxer=- decanter=-`. `REGISTER B4 Duarte` got `OK registered B4`, and
`HANDOFF B4 crusher` got `OK granted B4 crusher`, though A17 was never cleared.

It does the same without `DATA_THERE`, and after `truncate -s 1` of both files. Without `DATA_THERE`, it also
does so if one file is a newline and the other is missing. Files that are cut to 0 bytes, or to 2 to 69, are
rightly refused. So is the newline in state.1 alone. No crash that I tried left such files. Unlike gap 2
above, this happens after a clean stop too, and the server makes new records.

### What else I tried
None of this lost an `OK` or gave a wrong answer. All but the last ran on the built server.
- 80 takeovers by `STET_TAKE_OVER`, under 2.4 million racing requests, with records of up to 130 MB. One
  that left out a malaxer that was filled while it waited was refused.
- About 400 disk errors and kills, each at a different call of a restart or a save. And 276 disks as a power
  cut could leave them, rebuilt from traced writes. I cut no real power.
- 169 mixes of state.0 and state.1 that were old, new, missing, zeroed or cut, which found the bug.
- Going back to the two earlier builds and forward again. They refuse what they can't keep. The build from
  before discards gave the same replies to 90,000 random requests.
- Restarts with full memory, long pipelines that end in junk or half a line, connections that churn at the
  descriptor limit, odd `--data` paths, and every Unicode character in a grower.
- In a test that I didn't commit, a clock that jumps 10 years each way, and 300 days of running.

### More gaps for the owner to decide
6. **The decanter isn't told that its lot was discarded.** The crusher and the malaxers find out when their
   handoff is refused. But after `DISCARD A17` with A17 in the decanter, `MACHINES` shows `decanter=A17`, and
   `CLEARED A17` gets the same `OK cleared A17` as a good lot. Unless it asks `WHERE`, or is told as README.md
   advises, that station may hand over moldy oil. Should a reply or `MACHINES` mark the lot?
7. **A station that has connected but sent nothing can lose its place.** README.md says that on a full server,
   one that's already connected is still served. With 446 visitors, one that had been silent for 6 seconds
   was dropped for a newcomer, and got `ERR busy`. Those that had signed in were served, even in the middle
   of a line. This is the listener's way. Should README.md say "signed in"?
8. **With a 16 MB memory limit, full memory stops the lots that are under way.** After 310,000 lots, a handoff
   got no reply. The log warns at the start that this limit is too small. At 24 MB and 32 MB only `REGISTER`
   was refused. Should README.md give a minimum?
