# Notes

## Open questions
- **Is it all right that a first start that's cut short may need its files removed by hand?** A crash or
  a failing disk during the store's very first writes can leave a few bytes, such as one newline. Those
  can't be told from blanked records, so they're refused with `--new-mill` and without it.

## Rules that must always hold
1. **My olives never go into a machine that still has someone else's batch.** A handoff is refused
   until that machine has confirmed that the batch is gone, and the refusal names the lot in the way.
2. **A machine looks empty only after its own station has confirmed the very lot that was in it.** A
   late or repeated confirmation about an earlier lot frees nothing.
3. **A dropped connection, a restart or a power cut never makes an occupied machine look empty.**
   Whatever was answered with `OK` is kept.
4. **My lot visits the crusher, a malaxer and the decanter in that order,** once each, or stops where
   it's discarded.
5. **When two requests race for one machine, only one wins.**
6. **My lot stays mine.** Only the operator registers lots, and a lot's name is never given to
   another.
7. **My lot moves only when the right station asks about it.** It isn't done until the decanter says so.
8. **What the server says is true.** `WHERE` and `MACHINES` show the mill as it is. `exists`,
   `moved_on` and `already_cleared` say what happened before, however long ago.
9. **Nobody acts in a role without its token.**
10. **A station that's told `OK granted` or `already_granted` has that very lot in that machine at
    that moment.**
11. **No machine looks empty because the server found no records,** unless the owner said that the
    mill is new. Only a start with `--new-mill` ever makes new records.
12. **The server never serves with a token that's too short or can't be sent.**
13. **My lot goes into one malaxer only,** however its request is repeated, reworded or raced. Only
    that malaxer's station can send it to the decanter or confirm that it has left.
14. **No malaxer takes a lot while it's closed.** It stays closed until the operator opens it, even
    through a start that leaves it out of TOKENS.
15. **An occupied malaxer never goes missing from `MACHINES`.** A start that would leave it out stops.
16. **A mill with one malaxer that sends no `any`, `CLOSE` or `OPEN` sees nothing of the others** in
    its replies, unless it once had them.
17. **A discarded lot stays discarded,** through restarts too. It's never granted a machine again, and
    never shows as `done`.
18. **Only the operator discards a lot, and only the one that was named.**
19. **A mill that discards nothing sees nothing of discarding** in its replies.
20. **`DISCARD` frees no machine.** Each one that the lot occupies stays occupied until its own station
    sends `CLEARED`.
21. **A station can't free its machine while the machine that feeds it still has that lot,** discarded
    or not.
22. **`OK cleared` and `already_cleared` end in the further word `discarded` exactly when the lot is
    discarded,** even if that station cleared it before the discard.

## Other rules
- A lot's name is 1 to 64 ASCII letters, digits and dashes, and doesn't begin with a dash. Case
  matters, there and in commands.
- A grower is the rest of the line, with single spaces: at most 200 bytes, with no control
  characters or marks that change the direction of text. A tab or a lone CR counts as a space. Anyone
  who knows a lot's name can read it.
- A line that's blank or isn't UTF-8 gets `ERR unknown_command`.
- A line may have 1,024 bytes, and has to arrive within 30 seconds of its first byte. A slower
  one isn't run, and its connection is closed with no reply.
- The station that has a lot asks for its handoff, and the crusher asks for a waiting one.
- Waiting lots aren't a queue, so the crusher may take any of them. Nor do the malaxers queue for the
  decanter. A refused handoff reserves nothing.
- A lot can't be renamed. One that was registered by mistake can be discarded, and its name stays taken.
- A station whose machine a discarded lot occupies clears it without handing it on. One that has
  cleared it, before the discard or after, gets `already_cleared`.
- Two lots of one grower wait for each other, like any two.
- Whoever has a station's token may act for it when its terminal breaks. There's no other way to
  free its machine.
- Several connections may have one role. A role lasts until the connection ends or signs in again.
- A silent connection is closed after a minute, or after 24 hours if it has signed in.
- The server admits one connection for each 256 KB of its memory limit, or fewer if it's short of
  file descriptors. No places are kept for the stations.
- A folder has records if its state.0 or state.1 has anything in it, even if that's damaged. A start
  with `--new-mill` makes them before it listens, so they're there even if its port was taken.
- TOKENS has to name the four roles, may name `malaxer2` to `malaxer12`, and may name no others, or
  the server doesn't start.
- A lot that got past the crusher before a mill could have several malaxers was granted `malaxer`.
- TOKENS may give a role several tokens, and may be a JSON object that maps each token to its role.
- A token of two words whose second begins with `HTTP/` also stops the start, since a connection that
  begins like an HTTP request is closed with no reply.
