# Notes

## Rules that must always hold
1. **My olives never go into a machine that still has someone else's batch.** A handoff is refused
   until that machine has confirmed that the batch is gone, and the refusal names the lot in the way.
   When two requests race for one machine, only one wins.
2. **A machine is freed only when its own station confirms the very lot that's in it,** and never while
   the machine that feeds it still has that lot, discarded or not. A late or repeated confirmation
   about an earlier lot frees nothing, and neither does `DISCARD`.
3. **A dropped connection, a restart or a power cut never makes an occupied machine look empty.**
   Whatever was answered with `OK` is kept. Only a start with `--new-mill` ever makes new records, and
   a start that would leave an occupied malaxer out of `MACHINES` stops.
4. **My lot visits the crusher, one malaxer and the decanter in that order,** once each, however its
   requests are repeated, reworded or raced, or it stops where it's discarded. It moves only when the
   right station asks about it, and isn't done until the decanter says so. Only its own malaxer's
   station can send it to the decanter, or confirm that it has left that malaxer.
5. **My lot stays mine.** Only the operator registers lots, and a lot's name is never given to
   another.
6. **Only the operator discards a lot, and only the one that was named.** It stays discarded, through
   restarts too. It's never granted a machine again, and never shows as `done`.
7. **No malaxer takes a lot while it's closed.** It stays closed until the operator opens it, even
   through a start that leaves it out of TOKENS.
8. **What the server says is true.**
   - `WHERE` and `MACHINES` show the mill as it is.
   - A station that's told `OK granted` or `already_granted` has that very lot in that machine at that
     moment.
   - `exists`, `moved_on` and `already_cleared` say what happened before, however long ago.
   - `OK cleared` and `already_cleared` end in the further word `discarded` exactly when the lot is
     discarded, even if that station cleared it before the discard.
9. **Nobody acts in a role without its token,** and the server never serves with a token that's too
   short or can't be sent.

## Other rules
### Lots and machines
- A lot's name is 1 to 64 ASCII letters, digits and dashes, and doesn't begin with a dash. Case
  matters, there and in commands. A lot can't be renamed.
- A grower is the rest of the line, with single spaces: at most 200 bytes, with no control
  characters or marks that change the direction of text. A tab or a lone CR counts as a space. Anyone
  who knows a lot's name can read it.
- Waiting lots aren't a queue, so the crusher may take any of them. A refused handoff reserves nothing.
- Two lots of one grower wait for each other, like any two.
- Whoever has a station's token may act for it when its terminal breaks. There's no other way to
  free its machine.

### Connections
- A line that's blank or isn't UTF-8 gets `ERR unknown_command`.
- A line may have 1,024 bytes, and has to arrive within 30 seconds of its first byte. A slower
  one isn't run, and its connection is closed with no reply.
- Several connections may have one role. A role lasts until the connection ends or signs in again.
- A silent connection is closed after a minute, or after 24 hours if it has signed in.
- The server admits one connection for each 256 KB of its memory limit, or fewer if it's short of
  file descriptors. No places are kept for the stations.

### Starting
- A folder has records if its state.0 or state.1 has anything in it, even if that's damaged. A start
  with `--new-mill` makes them before it listens, so they're there even if its port was taken.
- TOKENS has to name the four roles, and may name no others but `malaxer2` to `malaxer12`, or the
  server doesn't start. It may give a role several tokens, and may be a JSON object that maps each
  token to its role.
- A token of two words whose second begins with `HTTP/` also stops the start, since a connection that
  begins like an HTTP request is closed with no reply.
