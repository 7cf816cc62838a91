# Olive Lot Custody Relay

A TCP line server that follows growers' olives through a mill's crusher, malaxers and decanter. It
refuses each handoff until the receiving machine has confirmed that the previous lot is gone.

## Running it
Build it with `stet build`. Then give each role a token, and start it:

    for role in operator crusher malaxer decanter; do openssl rand -hex 16 > $role.token; done
    export TOKENS="operator:$(cat operator.token),crusher:$(cat crusher.token),malaxer:$(cat malaxer.token),decanter:$(cat decanter.token)"
    tmp/main --listen 127.0.0.1:7000 --data data --new-mill

**`--new-mill` is for a mill's very first start, and says that every machine is empty.** It makes the
records, so leave it out from then on, even if no lot was registered. The start stops with exit code 2,
and changes nothing:
- without the flag, if the folder is missing or has no records, as when it's mistyped or unmounted
- with the flag, if the folder already has records, so it can't be left in a start script
- with `DATA_THERE=1`, if the folder has no records, flag or not. The first start's log suggests that
  setting, but you don't need it.

**Damaged records stop the start with exit code 4,** and no new ones are made. That includes a state.0 and
state.1 that were blanked to a newline or a few bytes, for which `--new-mill` is still refused too. A
crash early in a mill's very first start can leave the same. Only if that mill has never served, remove
those two files and start with `--new-mill` again.

Only the server's user can read the records. It makes a new folder private too, but leaves an
existing one's permissions alone.

**Stop the server before you restore or repair the records.** If you write over them while it runs, it
may go on answering `OK`, and the next start may refuse them.

**Afterward, check them before the stations go on.** An older copy lacks the latest changes. So does a
file that lost its end after a crash, and the server starts on it. Any kind of change can be lost:
- **Handoffs and confirmations.** Compare `MACHINES` with the real machines, and ask `WHERE` about each
  recent lot. Have the stations send what's missing again, in order.
- **Registrations.** Ask `WHERE` about each recent lot on your own list, such as the weighing tickets, and
  check its grower. `REGISTER` any that gets `unknown_lot`, before its name is given to another.
- **Discards,** which `MACHINES` doesn't show. Ask `WHERE` about each lot that you discarded, and `DISCARD`
  any that isn't shown as `discarded`. Until then it can be granted a machine.
- **Closings and openings.** Compare `closed=` in `MACHINES` with the malaxers that are really out of
  service, and `CLOSE` or `OPEN` any that differs. Check one that TOKENS leaves out when you put it back.

To try it, run this in another bash shell:

    exec 3<> /dev/tcp/127.0.0.1/7000
    ask() { echo "$*" >&3; read -r reply <&3; echo "$reply"; }

    ask AUTH "$(cat operator.token)"  # OK operator
    ask REGISTER A17 Ana Ruiz         # OK registered A17
    ask REGISTER B4 Bruno Costa       # OK registered B4
    ask AUTH "$(cat crusher.token)"   # OK crusher
    ask HANDOFF A17 crusher           # OK granted A17 crusher
    ask HANDOFF A17 malaxer           # OK granted A17 malaxer
    ask HANDOFF B4 crusher            # ERR occupied crusher A17
    ask CLEARED A17                   # OK cleared A17
    ask HANDOFF B4 crusher            # OK granted B4 crusher
    ask CLEARED A17                   # ERR already_cleared A17 crusher
    ask HANDOFF A17 crusher           # ERR moved_on A17 malaxer
    ask WHERE A17                     # OK A17 malaxer Ana Ruiz
    ask MACHINES                      # OK crusher=B4 malaxer=A17 decanter=-

## Several malaxers
TOKENS may also name any of `malaxer2` to `malaxer12`, with gaps. Each is a machine with its own
station and role, and plain `malaxer` is number 1. To add two, stop the server and start it again:

    for role in malaxer2 malaxer3; do
      openssl rand -hex 16 > $role.token
      TOKENS="$TOKENS,$role:$(cat $role.token)"
    done
    tmp/main --listen 127.0.0.1:7000 --data data

On a new connection, the example above goes on:

    ask AUTH "$(cat operator.token)"  # OK operator
    ask CLOSE malaxer2                # OK closed malaxer2
    ask AUTH "$(cat crusher.token)"   # OK crusher
    ask HANDOFF B4 malaxer            # ERR occupied malaxer A17
    ask HANDOFF B4 malaxer2           # ERR closed malaxer2
    ask HANDOFF B4 any                # OK granted B4 malaxer3
    ask HANDOFF B4 any                # ERR already_granted B4 malaxer3
    ask HANDOFF B4 malaxer            # ERR wrong_malaxer B4 malaxer3
    ask WHERE B4                      # OK B4 malaxer3 Bruno Costa
    ask MACHINES  # OK crusher=B4 malaxer=A17 malaxer2=- malaxer3=B4 decanter=- closed=malaxer2

- **A lot goes into one malaxer.** Only that one's station can hand it on or clear it. The malaxers
  share the decanter, with no queue.
- **`any` grants the lowest-numbered malaxer that's open and empty.** If every open one is occupied,
  `ERR occupied` names the lowest-numbered of them. If you lose the reply, send `any` again, and
  `already_granted` tells you where to pour.
- **Closing only stops new lots.** A lot that was granted the malaxer before may still be poured, so
  **before you wash or repair one, close it, and then wait until `MACHINES` shows it empty.** It stays
  closed until it's opened, even through starts that leave it out.
- **A start can't leave out an occupied malaxer.** It stops with exit code 2, names the malaxer and
  its lot, and alters no lot or machine. Start with a token for it, and drop that once it has cleared.
- **Records from before there were several open as they are.** Their lots that got past the crusher
  were granted `malaxer`. That older build won't start on records in which a lot has had another.

## Discarding a lot
The operator can discard any lot that isn't done. Here B4, which is in malaxer3 and hasn't cleared the
crusher, turns out to be moldy:

    ask AUTH "$(cat operator.token)"  # OK operator
    ask DISCARD B4                    # OK discarded B4
    ask WHERE B4                      # OK B4 discarded Bruno Costa
    ask MACHINES  # OK crusher=B4 malaxer=A17 malaxer2=- malaxer3=B4 decanter=- closed=malaxer2
    ask AUTH "$(cat malaxer3.token)"  # OK malaxer3
    ask HANDOFF B4 decanter           # ERR discarded B4
    ask CLEARED B4                    # ERR still_in B4 crusher
    ask AUTH "$(cat crusher.token)"   # OK crusher
    ask CLEARED B4                    # OK cleared B4 discarded
    ask AUTH "$(cat malaxer3.token)"  # OK malaxer3
    ask CLEARED B4                    # OK cleared B4 discarded
    ask MACHINES  # OK crusher=- malaxer=A17 malaxer2=- malaxer3=- decanter=- closed=malaxer2

- **It can't be undone,** so check the name. The lot is never granted a machine again, never shows as
  `done`, and keeps its name.
- **It frees no machine.** Each station whose machine the lot occupies empties it, and sends `CLEARED`
  with no handoff, in the order that the lot went through them. Until then the lot is in the next
  one's way. A waiting lot needs nothing more.
- **`OK cleared` and `ERR already_cleared` end in the further word `discarded`,** for every station. So
  the decanter should hand over a lot's oil only after one of those replies without that word. Count the
  words, since a lot may itself be named `discarded`. `MACHINES` doesn't mark the lot.
- **Tell the stations yourself too.** One that was granted a handoff before the discard may still pour.
- **Records from before lots could be discarded open as they are.** That older build won't start on
  records that have a discarded lot.

## What protects a role
**Only that its token is secret and can't be guessed.** Whoever has a station's token can confirm
that its machine is clear, from anywhere that reaches the server.
- **Make each token from 16 random bytes,** as above. Every token must have 16 to 1,019 bytes, or
  the start stops with exit code 2, and names the role. The server can't tell if a token is random.
- **Don't count on a limit on guesses.** There's none for the loopback address or a private network,
  such as the mill's own, and none anywhere for guesses of 16 bytes or more. `ERR try_later` is only
  for a public address that sends shorter tokens: after 30 wrong ones, it gets one try every 2 seconds.
- **Keep the server on a network that you trust.** Tokens travel in plain text, so anyone who can
  watch the traffic can copy them. And anyone who can connect can fill the server, after which a
  station that reconnects gets `ERR busy`. One that has signed in is still served. One that has only
  connected may lose its place to a newcomer, so send `AUTH` at once.
- **To retire a token,** change TOKENS and restart the server, which also ends every connection.

## The protocol
A request is one line of UTF-8 that ends in LF or CR LF, and gets one line in reply.

| Request | Who may send it | Reply |
|-|-|-|
| `AUTH token` | anyone | `OK role` |
| `WHERE lot` | anyone | `OK lot stage grower` |
| `MACHINES` | anyone | `OK crusher=lot malaxer=lot decanter=lot`, with `-` for an empty one |
| `REGISTER lot grower` | the operator | `OK registered lot` |
| `HANDOFF lot crusher` | the crusher | `OK granted lot crusher` |
| `HANDOFF lot malaxer` | the crusher | `OK granted lot malaxer` |
| `HANDOFF lot any` | the crusher | `OK granted lot malaxer`, with the one that was chosen |
| `HANDOFF lot decanter` | the lot's malaxer | `OK granted lot decanter` |
| `CLEARED lot` | a station, about its own machine | `OK cleared lot`, or `OK cleared lot discarded` |
| `DISCARD lot` | the operator | `OK discarded lot`, also for a repeat |
| `CLOSE malaxer` | the operator | `OK closed malaxer`, also for a repeat |
| `OPEN malaxer` | the operator | `OK opened malaxer`, also for a repeat |

Here `malaxer` stands for the name of any malaxer in TOKENS. `MACHINES` lists them all in number order.
While any of them is closed, it ends with ` closed=` and their names, in that order, joined by commas.

A token is the rest of the line, so it may have spaces. A wrong or missing one gets `ERR bad_token`.

A lot's stages are `waiting`, `crusher`, its malaxer's name, `decanter` and `done`. It occupies a machine
from its handoff until that station sends `CLEARED`, even if it has moved on. The crusher and the
malaxers send that after they've handed the lot on, and the decanter's makes the lot `done`. A
discarded lot's stage is `discarded` for good, and its stations clear it without handing it on.

**Stations confirm a lot in order.** A malaxer's `CLEARED` waits until the crusher has cleared that lot,
and the decanter's until the lot's own malaxer has. Until then it gets `ERR still_in`, since more may be
poured in. So ask again later, once you've checked that your machine is still empty. Records from a
build that let a station confirm early open as they are, and the lot's other stations still clear it.

| Refusal, which changes nothing | Meaning |
|-|-|
| `ERR occupied machine lot` | That lot is in the way. Ask again later. |
| `ERR closed machine` | The handoff would be granted if that malaxer were open. `ERR closed any` says that none is. |
| `ERR wrong_malaxer lot machine` | The lot was granted that malaxer, and the request is to or from another. Only the last four refusals here come before it. |
| `ERR too_early lot stage` | The lot has only got as far as that stage. |
| `ERR not_handed_off lot machine` | Hand the lot on before you clear it. |
| `ERR still_in lot machine` | The lot still occupies that machine, which feeds yours. Ask again later. Every other refusal comes before it. |
| `ERR already_granted lot machine` | The handoff is a repeat, and the lot is in that machine now. |
| `ERR moved_on lot stage` | The lot has left that machine, and is at the stage that `WHERE` shows. |
| `ERR already_cleared lot machine` | The confirmation is late or repeated. For a discarded lot, the word `discarded` follows. |
| `ERR exists lot grower` | The name belongs to that grower's lot. |
| `ERR already_done lot` | The lot is done, so it can't be discarded. |
| `ERR discarded lot` | The lot was discarded, and this is a handoff of it, or a `CLEARED` from a station that never had it. Only the last two refusals here come before it. |
| `ERR unknown_lot lot` | No lot has that name. |
| `ERR not_allowed` | This connection's role may not send that. |
| `ERR bad_arguments` | A word is missing, extra or malformed, or names a malaxer that's not in TOKENS. |

The server closes the connection after `ERR unknown_command`, `ERR too_long`, `ERR bad_token`,
`ERR try_later` (too many short, wrong tokens from a public address), `ERR busy` (too many
connections) and `ERR unconfirmed` (a save failed).

After `ERR unconfirmed` or a lost reply, the command may or may not have been saved. Reconnect, sign
in and send it again. That's always safe, except that a late `OPEN` or `CLOSE` undoes one that was sent
in between. `already_cleared`, or `exists` with your grower, tells you that it was saved before.
A handoff that was saved before gets one of three replies:
- **`already_granted` is as good as the `OK granted` that was lost.** The lot that you named is in
  that machine at that moment, so go on as you would have.
- **`moved_on` means don't pour.** The lot that you named was granted that machine once, but has
  gone further since, and the machine may have another batch in it. If you still have the olives,
  the name is wrong: mistyped, or last season's.
- **`discarded` means don't pour either.** It doesn't say whether the handoff was saved. If it was,
  `MACHINES` shows the lot in that machine until its station clears it.

**The server can't tell when one lot's name is typed for another's.** It answers about the lot that
was named. So if A17 is in the crusher, a station that types A17 for A71 gets `already_granted`, and
if A17 is waiting and the crusher is empty, it gets `OK granted`. Check the name against the load.

## What's proved
All of these rules have the same limits:
- **They're about the records, since the server can't see the machines.** If a station confirms a lot
  that's still in its machine, it's believed and the next lot is let in.
- **They don't promise an answer.** They leave out a request that panics (stops on a bug), or runs out
  of memory or time.
- They assume that Stet's store, listener and token check work, and that the server is started on the
  records that it last saved.

To *confirm* a lot is to send `CLEARED` for it.

**Machines and lots** (src/mill.stet, with its terms in src/promises.stet and src/custody.stet):
- Two lots are never in one machine, and a machine with a lot in it never looks empty. A machine is
  granted only when its station has confirmed every lot that it ever had, even a discarded one.
- Only a lot's own handoff puts it in a machine, and only if that machine is empty.
- Only a machine's own station frees it, by confirming the lot that occupies it.
- No machine is freed while the machine that feeds it still has that lot. So when a machine is granted,
  no earlier lot that it had is left anywhere upstream, unless an older build let a station confirm early.
- When a handoff is granted or gets `already_granted`, that very lot is in that machine.
- Only the operator registers a lot. It starts as waiting, keeps its grower and is never removed.
- A lot moves one stage at a time, and only when the right station asks about that very lot. It's
  done only when the decanter confirms it.
- Only the operator discards a lot, only the one that was named, and never one that's done. It then
  stays discarded, is never done and is never granted a machine.

**Malaxers** (the same files):
- A lot that has been granted a malaxer keeps it, is never granted a second and never occupies two.
  Only that malaxer's station can send it to the decanter, or confirm that it has left the malaxer.
- No malaxer takes a lot while it's closed. Only the operator closes or opens one, and only the one
  that was named.
- `any` grants the lowest-numbered malaxer that's open and empty. If there's none, the refusal names
  the lowest-numbered open one and its lot, or says that all are closed.
- A malaxer that `MACHINES` doesn't list never becomes occupied.

**What's accepted** (the same files). These commands are carried out, unless their save fails. All
others are refused, and change nothing.
- The operator registers a new name, closes or opens a malaxer, or discards a lot that isn't done.
- The right station asks for a lot's next machine, and that machine is open and empty. A discarded lot
  has no next machine.
- A station confirms the lot that occupies its machine, once that lot has been handed on or discarded,
  and the machine that feeds it has cleared that lot. The decanter needs no handoff.

**Which refusal is given** (the same files). Each refusal of a command is true, and is about that
command. A role that may not send it gets `not_allowed`. Otherwise these apply, in this order:
- `discarded` is given for every handoff of a discarded lot, and for a confirmation of one from a
  station that never had it. It's given for nothing else.
- `wrong_malaxer` is given for a request to or from a malaxer other than the one that the lot was
  granted, and names the granted one.
- `already_granted` and `moved_on` are given exactly when the lot has been granted that machine
  before: the first if it's still at that stage, and the second, with its stage, if it has gone
  further. For `any`, that machine is the lot's own malaxer.
- `already_cleared` is given exactly when that station has confirmed that lot before.
- `exists` is given exactly when the name is taken, and has that lot's grower.
- `occupied` is given when the right station asks for a lot's next machine and it's occupied, and
  names the lot in the way.
- `still_in` is given exactly when a confirmation would be accepted if the machine that feeds it had
  cleared that lot, and names that machine.

**Connections** (src/main.stet, src/talk.stet, src/roles.stet and src/protocol.stet):
- Only a whole line from a client changes the records, so a dropped connection or a timeout can't.
  The command that's run has the lot and the machine that the line names. It can't name a malaxer
  that `MACHINES` doesn't list.
- A command runs with the role of its own connection's latest sign-in, or with no role if there was
  none. A client gets a role only if the token check says that the token it sent is that role's.
- Every `AUTH` request goes to the token check. After a failed sign-in or save, that connection runs
  no more lines.
- A command gets its `OK` only after the store has reported it saved.

**Replies** (src/talk.stet and src/protocol.stet). The rules above say what the server decides. This
much of how it's worded is proved, and the rest is only tested:
- `WHERE` shows the lot's saved stage and grower, or `unknown_lot` if there's no such lot.
- `MACHINES` shows the saved occupant of each machine that it lists, and a dash only for an empty one.
  After `closed=` come exactly the listed malaxers that are closed.
- The reply to a granted handoff names the lot and the machine that it was granted. So does
  `ERR wrong_malaxer`. `ERR still_in` names the lot and the machine that still has it.
- `OK cleared` and `ERR already_cleared` name the lot, and end in the further word `discarded` exactly
  when it's discarded.
- No refusal is worded as an `OK`, or as a repeat when it isn't one. `ERR occupied` ends with the lot
  in the way.

**Starting** (src/main.stet and src/records.stet):
- The server opens a folder in which it found no records only with `--new-mill`, and one in which it
  found some only without that flag. It never opens one whose records it found to be blanked. Telling
  these apart is only tested.
- The server serves only if its list of malaxers has every occupied one, and it uses that list for
  every request. That the list comes from TOKENS, and is in number order, is only tested.

## What's also checked as it runs
Before a change is saved, the server checks that lots keep their growers, their malaxers and their
order of stages, that a lot enters only an empty machine and never a closed one, that a new occupant is
really in its machine, that a discard is final, and that a machine is freed only after its lot has moved
on or been discarded. It's proved that no command fails these checks.

## What's only tested
- That racing requests take effect one at a time, which the store sees to, and that the store hands
  a command's refusal back unchanged.
- That whatever got an `OK` survives a crash, a power cut or a failing disk, and that nobody is told
  of a handoff that those could still undo.
- That a well-formed line is understood and gets a reply, and that a command that was saved isn't
  answered with an error such as `bad_arguments`.
- That a grower's name is read correctly, and the rest of the replies' wording, such as
  `OK discarded` and the machine in an `ERR occupied` or an `ERR closed`.
- That the server agrees with a plain model on requests in random order: with one malaxer, with several,
  and with discards. This also tests that a mill with no discards gets the replies it did before.
- That records from earlier builds open as they are, and that a malaxer stays closed and a lot stays
  discarded through restarts.
- Reading TOKENS, refusing to start with a token that's too short or can't be sent, comparing tokens,
  the limit on guesses and where there's none, and that no token is logged, saved or hinted at in a
  refusal. How long a refusal takes isn't tested.
- Telling whether a folder has records, and so that only `--new-mill` makes new ones, even where the old
  were blanked. That a start that's refused with exit code 2 changes nothing, and that a new mill's
  records survive a kill or a power cut. The server can't tell another mill's records from yours.
- The limits on a line's size and time, on silence and on connections, and the records' permissions.
- That visitors who flood the server with requests can't use up its memory or cut off a station that
  has signed in.
