# Olive Lot Custody Relay

Growers expect to take home oil from their own olives. This TCP line server follows each grower's lot
through a mill's crusher, a malaxer and the decanter. It refuses each handoff until the receiving
machine has confirmed that the previous lot is gone.

## A first run
In bash, build the server, give each role a token, and start a new mill:

    stet build
    for role in operator crusher malaxer decanter; do openssl rand -hex 16 > $role.token; done
    export TOKENS="operator:$(cat operator.token),crusher:$(cat crusher.token),malaxer:$(cat malaxer.token),decanter:$(cat decanter.token)"
    tmp/main --listen 127.0.0.1:7000 --data data --new-mill &
    sleep 1

Each station would have its own connection, but here one plays every role in turn. Ana's lot goes
through the mill, and Bruno's has to wait behind it:

    exec 3<> /dev/tcp/127.0.0.1/7000
    ask() { echo "$*" >&3; read -r reply <&3; echo "$reply"; }
    become() { ask AUTH "$(cat $1.token)"; }

    become operator              # OK operator
    ask REGISTER A17 Ana Ruiz    # OK registered A17
    ask REGISTER B4 Bruno Costa  # OK registered B4
    become crusher               # OK crusher
    ask HANDOFF A17 crusher      # OK granted A17 crusher
    ask HANDOFF A17 malaxer      # OK granted A17 malaxer
    ask HANDOFF B4 crusher       # ERR occupied crusher A17
    ask CLEARED A17              # OK cleared A17
    ask HANDOFF B4 crusher       # OK granted B4 crusher
    become malaxer               # OK malaxer
    ask HANDOFF A17 decanter     # OK granted A17 decanter
    ask CLEARED A17              # OK cleared A17
    become decanter              # OK decanter
    ask CLEARED A17              # OK cleared A17
    ask WHERE A17                # OK A17 done Ana Ruiz
    ask MACHINES                 # OK crusher=B4 malaxer=- decanter=-

The examples further down go on from here, and `kill $!` stops the server. Leave out `--new-mill` from
then on, and read [Running a mill](#running-a-mill) before you rely on it.

## The protocol
A request is one line of UTF-8 that ends in LF or CR LF, and gets one line in reply.

| Request | Who may send it | Reply |
|-|-|-|
| `AUTH token` | anyone | `OK role` |
| `WHERE lot` | anyone | `OK lot stage grower` |
| `MACHINES` | anyone | `OK crusher=lot malaxer=lot decanter=lot`, with `-` for an empty one |
| `REGISTER lot grower` | the operator | `OK registered lot` |
| `HANDOFF lot crusher` | the crusher | `OK granted lot crusher` |
| `HANDOFF lot malaxer` | the crusher | `OK granted lot malaxer` |
| `HANDOFF lot any` | the crusher | `OK granted lot malaxer`, with the one that was chosen |
| `HANDOFF lot decanter` | the lot's malaxer | `OK granted lot decanter` |
| `CLEARED lot` | a station, about its own machine | `OK cleared lot`, or `OK cleared lot discarded` |
| `DISCARD lot` | the operator | `OK discarded lot`, also for a repeat |
| `CLOSE malaxer` | the operator | `OK closed malaxer`, also for a repeat |
| `OPEN malaxer` | the operator | `OK opened malaxer`, also for a repeat |

Here `malaxer` stands for the name of any malaxer in TOKENS. `MACHINES` lists them all in number order.
While any of them is closed, it ends with ` closed=` and their names, in that order, joined by commas.

A token is the rest of the line, so it may have spaces. A wrong or missing one gets `ERR bad_token`.

A lot's stages are `waiting`, `crusher`, its malaxer's name, `decanter` and `done`. It occupies a machine
from its handoff until that station sends `CLEARED`, even if it has moved on. The crusher and the
malaxers send that after they've handed the lot on, and the decanter's makes the lot `done`. A
discarded lot's stage is `discarded` for good, and its stations clear it without handing it on.

**Stations confirm a lot in order.** A malaxer's `CLEARED` waits until the crusher has cleared that lot,
and the decanter's until the lot's own malaxer has. Until then it gets `ERR still_in`, since more may be
poured in. So ask again later, once you've checked that your machine is still empty.

### Refusals
A refused request changes nothing.

| Refusal | Meaning |
|-|-|
| `ERR occupied machine lot` | That lot is in the way. Ask again later. |
| `ERR closed machine` | The handoff would be granted if that malaxer were open. `ERR closed any` says that none is. |
| `ERR wrong_malaxer lot machine` | The lot was granted that malaxer, and the request is to or from another. Only the last four refusals here come before it. |
| `ERR too_early lot stage` | The lot has only got as far as that stage. |
| `ERR not_handed_off lot machine` | Hand the lot on before you clear it. |
| `ERR still_in lot machine` | The lot still occupies that machine, which feeds yours. Ask again later. Every other refusal comes before it. |
| `ERR already_granted lot machine` | The handoff is a repeat, and the lot is in that machine now. |
| `ERR moved_on lot stage` | The lot has left that machine, and is at the stage that `WHERE` shows. |
| `ERR already_cleared lot machine` | The confirmation is late or repeated. For a discarded lot, the word `discarded` follows. |
| `ERR exists lot grower` | The name belongs to that grower's lot. |
| `ERR already_done lot` | The lot is done, so it can't be discarded. |
| `ERR discarded lot` | The lot was discarded, and this is a handoff of it, or a `CLEARED` from a station that never had it. Only the last two refusals here come before it. |
| `ERR unknown_lot lot` | No lot has that name. |
| `ERR not_allowed` | This connection's role may not send that. |
| `ERR bad_arguments` | A word is missing, extra or malformed, or names a malaxer that's not in TOKENS. |

The server closes the connection after `ERR unknown_command`, `ERR too_long`, `ERR bad_token`,
`ERR try_later` (too many short, wrong tokens from a public address), `ERR busy` (too many
connections) and `ERR unconfirmed` (a save failed).

### When a reply is lost
After `ERR unconfirmed` or a lost reply, the command may or may not have been saved. Reconnect, sign
in and send it again. That's always safe, except that a late `OPEN` or `CLOSE` undoes one that was sent
in between. `already_cleared`, or `exists` with your grower, tells you that it was saved before.
A handoff that was saved before gets one of three replies:
- **`already_granted` is as good as the `OK granted` that was lost.** The lot that you named is in
  that machine at that moment, so go on as you would have.
- **`moved_on` means don't pour.** The lot that you named was granted that machine once, but has
  gone further since, and the machine may have another batch in it. If you still have the olives,
  the name is wrong: mistyped, or last season's.
- **`discarded` means don't pour either.** It doesn't say whether the handoff was saved. If it was,
  `MACHINES` shows the lot in that machine until its station clears it.

**The server can't tell when one lot's name is typed for another's.** It answers about the lot that
was named. So if A17 is in the crusher, a station that types A17 for A71 gets `already_granted`, and
if A17 is waiting and the crusher is empty, it gets `OK granted`. Check the name against the load.

## Several malaxers
TOKENS may also name any of `malaxer2` to `malaxer12`, with gaps. Each is a machine with its own
station and role, and plain `malaxer` is number 1. This adds one to the mill above:

    kill $!; wait
    openssl rand -hex 16 > malaxer2.token
    TOKENS+=",malaxer2:$(cat malaxer2.token)"
    tmp/main --listen 127.0.0.1:7000 --data data &
    sleep 1; exec 3<> /dev/tcp/127.0.0.1/7000

    become operator         # OK operator
    ask CLOSE malaxer       # OK closed malaxer
    become crusher          # OK crusher
    ask HANDOFF B4 malaxer  # ERR closed malaxer
    ask HANDOFF B4 any      # OK granted B4 malaxer2
    ask MACHINES            # OK crusher=B4 malaxer=- malaxer2=B4 decanter=- closed=malaxer

- **A lot goes into one malaxer.** Only that one's station can hand it on or clear it. The malaxers
  share the decanter, with no queue.
- **`any` grants the lowest-numbered malaxer that's open and empty.** If every open one is occupied,
  `ERR occupied` names the lowest-numbered of them. If you lose the reply, send `any` again, and
  `already_granted` tells you where to pour.
- **Closing only stops new lots.** A lot that was granted the malaxer before may still be poured, so
  **before you wash or repair one, close it, and then wait until `MACHINES` shows it empty.** It stays
  closed until it's opened, even through starts that leave it out.
- **A start can't leave out an occupied malaxer.** It stops with exit code 2, names the malaxer and
  its lot, and alters no lot or machine. Start with a token for it, and drop that once it has cleared.

## Discarding a lot
The operator can discard any lot that isn't done. Here B4 turns out to be moldy:

    become operator          # OK operator
    ask DISCARD B4           # OK discarded B4
    become crusher           # OK crusher
    ask CLEARED B4           # OK cleared B4 discarded
    become malaxer2          # OK malaxer2
    ask HANDOFF B4 decanter  # ERR discarded B4
    ask CLEARED B4           # OK cleared B4 discarded

- **It can't be undone,** so check the name. The lot is never granted a machine again, never shows as
  `done`, and keeps its name.
- **It frees no machine.** Each station whose machine the lot occupies empties it, and sends `CLEARED`
  with no handoff, in the order that the lot went through them. Until then the lot is in the next
  one's way. A waiting lot needs nothing more.
- **`OK cleared` and `ERR already_cleared` end in the further word `discarded`,** for every station. So
  the decanter should hand over a lot's oil only after one of those replies without that word. Count the
  words, since a lot may itself be named `discarded`. `MACHINES` doesn't mark the lot.
- **Tell the stations yourself too.** One that was granted a handoff before the discard may still pour.

## Running a mill
### Starting
**`--new-mill` is for a mill's very first start, and says that every machine is empty.** It makes the
records, so leave it out from then on, even if no lot was registered. The start stops with exit code 2,
and changes nothing:
- without the flag, if the folder is missing or has no records, as when it's mistyped or unmounted
- with the flag, if the folder already has records, so it can't be left in a start script
- with `DATA_THERE=1`, if the folder has no records, flag or not. The first start's log suggests that
  setting, but you don't need it.

Only the server's user can read the records. It makes a new folder private too, but leaves an
existing one's permissions alone.

### What protects a role
**A role is protected only by a token that's secret and can't be guessed.** Whoever has a station's
token can confirm that its machine is clear, from anywhere that reaches the server.
- **Make each token from 16 random bytes,** as above. Every token must have 16 to 1,019 bytes, or
  the start stops with exit code 2, and names the role. The server can't tell if a token is random.
- **Don't count on a limit on guesses.** There's none for the loopback address or a private network,
  such as the mill's own, and none anywhere for guesses of 16 bytes or more. `ERR try_later` is only
  for a public address that sends shorter tokens: after 30 wrong ones, it gets one try every 2 seconds.
- **Keep the server on a network that you trust.** Tokens travel in plain text, so anyone who can
  watch the traffic can copy them. And anyone who can connect can fill the server, after which a
  station that reconnects gets `ERR busy`. One that has signed in is still served. One that has only
  connected may lose its place to a newcomer, so send `AUTH` at once.
- **To retire a token,** change TOKENS and restart the server, which also ends every connection.

### Damaged records and restoring
**Damaged records stop the start with exit code 4,** and no new ones are made. That includes a state.0 and
state.1 that were blanked to a newline or a few bytes, for which `--new-mill` is still refused too. A
crash early in a mill's very first start can leave the same. Only if that mill has never served, remove
those two files and start with `--new-mill` again.

**Stop the server before you restore or repair the records.** If you write over them while it runs, it
may go on answering `OK`, and the next start may refuse them.

**Afterward, check them before the stations go on.** An older copy lacks the latest changes. So does a
file that lost its end after a crash, and the server starts on it. Any kind of change can be lost:
- **Handoffs and confirmations.** Compare `MACHINES` with the real machines, and ask `WHERE` about each
  recent lot. Have the stations send what's missing again, in order.
- **Registrations.** Ask `WHERE` about each recent lot on your own list, such as the weighing tickets, and
  check its grower. `REGISTER` any that gets `unknown_lot`, before its name is given to another.
- **Discards,** which `MACHINES` doesn't show. Ask `WHERE` about each lot that you discarded, and `DISCARD`
  any that isn't shown as `discarded`. Until then it can be granted a machine.
- **Closings and openings.** Compare `closed=` in `MACHINES` with the malaxers that are really out of
  service, and `CLOSE` or `OPEN` any that differs. Check one that TOKENS leaves out when you put it back.

### Older builds
Records from earlier builds open as they are.
- In records from before there were several malaxers, each lot that got past the crusher was granted
  `malaxer`. That build won't start on records in which a lot has had another.
- A build from before discards won't start on records that have a discarded lot.
- An earlier build let a station confirm ahead of the machine that feeds it. Its machine then counts as
  free while the lot is still upstream, so check `MACHINES` after you upgrade. The lot's other stations
  still clear it.

## What's proved
`stet prove` proves these rules for every request, and `stet prove --list-claims` gives their exact form.
- **Lots don't mix.** A lot is granted only an empty machine, and only that machine's own station frees
  it, by confirming that very lot. No machine is freed while the one that feeds it still has that lot.
  A station that's told `OK granted` or `already_granted` has that lot in that machine.
- **Lots go in order.** Only the operator registers a lot, and it keeps its grower. It moves one stage
  at a time, through one malaxer, when the right station asks about it. It's done only when the decanter
  confirms it.
- **Discards and closings hold.** Only the operator discards, closes or opens, and only what was named. A
  discarded lot is never done or granted a machine, and a closed malaxer takes no lot.
- **Each command is decided as this page says.** A proper one is carried out unless its save fails, and
  `any` chooses as described. Every other changes nothing, and gets the one refusal that's true of it.
- **Only a client's whole line changes the records,** so a dropped connection or a timeout can't. It runs
  with the role that the token check gave that connection's latest sign-in, and gets its `OK` only after
  the store has reported it saved. After a failed sign-in or save, the connection runs no more lines.
- **The replies that stations act on are true to the records.** That covers `WHERE`, `MACHINES`,
  `OK granted`, `OK cleared`, `already_granted`, `moved_on`, `already_cleared`, `exists`, `wrong_malaxer`,
  `still_in` and the lot in `ERR occupied`. No refusal is worded as an `OK`, or as a repeat when it
  isn't one.
- **A start checks the records first.** It opens a folder in which it found no records
  only with `--new-mill`, one in which it found some only without, and never one that it found blanked.
  It serves only if `MACHINES` lists every occupied malaxer, and no unlisted one becomes occupied.

The server also checks each change against the main rules on lots and machines before it saves it. It's
proved that no command fails those checks.

The proofs have these limits:
- **They're about the records, since the server can't see the machines.** If a station confirms a lot
  that's still in its machine, it's believed and the next lot is let in.
- **They don't promise an answer.** They leave out a request that panics (stops on a bug), or runs out
  of memory or time.
- They assume that Stet's store, listener and token check work, and that the server is started on the
  records that it last saved.
- They can't undo a confirmation that an older build accepted early.

## What's only tested
`stet test --scripts` runs the tests. These things are tested, but not proved:
- Racing requests take effect one at a time, and the store hands a command's refusal back unchanged.
- Whatever got an `OK` survives a crash, a power cut or a failing disk, including a closing or a
  discard. Nobody is told of a handoff that those could still undo.
- A well-formed line is understood and gets a reply, a grower is read correctly, and a command that was
  saved isn't answered with an error. The rest of the replies are worded as above, such as
  `OK discarded` and the machine in `ERR occupied`.
- The server agrees with a plain model on requests in random order, and records from earlier builds open.
- TOKENS is read correctly and gives the malaxers in number order, and an unusable token stops the
  start. Tokens are compared correctly, guesses are limited as described, and no token is logged, saved
  or hinted at in a refusal. How long a refusal takes isn't tested.
- The server tells missing, blanked and real records apart, a start that's refused with exit code 2 alters
  no lot or machine, and a new mill's records survive a kill or a power cut. It can't tell another
  mill's records from yours.
- The limits on lines, silence and connections hold, and the records are private. A flood of visitors
  can't use up the memory, or cut off a station that has signed in.
