# Olive Lot Custody Relay

A TCP line server that follows growers' olives through a mill's crusher, malaxer and decanter. It
refuses each handoff until the receiving machine has confirmed that the previous lot is gone.

## Running it
Build it with `stet build`. Then give each role a token, and start it:

    for role in operator crusher malaxer decanter; do openssl rand -hex 16 > $role.token; done
    export TOKENS="operator:$(cat operator.token),crusher:$(cat crusher.token),malaxer:$(cat malaxer.token),decanter:$(cat decanter.token)"
    tmp/main --listen 127.0.0.1:7000 --data data

**A new data folder means that every machine is empty.** So after the first start, also set
`DATA_THERE=1`, and the server will refuse a wrong or unmounted folder. Tokens travel in plain text,
so keep the server on the mill's own network.

To try it, run this in another bash shell:

    exec 3<> /dev/tcp/127.0.0.1/7000
    ask() { echo "$*" >&3; read -r reply <&3; echo "$reply"; }

    ask AUTH "$(cat operator.token)"  # OK operator
    ask REGISTER A17 Ana Ruiz         # OK registered A17
    ask REGISTER B4 Bruno Costa       # OK registered B4
    ask AUTH "$(cat crusher.token)"   # OK crusher
    ask HANDOFF A17 crusher           # OK granted A17 crusher
    ask HANDOFF A17 malaxer           # OK granted A17 malaxer
    ask HANDOFF B4 crusher            # ERR occupied crusher A17
    ask CLEARED A17                   # OK cleared A17
    ask HANDOFF B4 crusher            # OK granted B4 crusher
    ask CLEARED A17                   # ERR already_cleared A17 crusher
    ask WHERE A17                     # OK A17 malaxer Ana Ruiz
    ask MACHINES                      # OK crusher=B4 malaxer=A17 decanter=-

## The protocol
A request is one line of UTF-8 that ends in LF or CR LF, and gets one line in reply.

| Request | Who may send it | Reply |
|-|-|-|
| `AUTH token` | anyone | `OK role` |
| `WHERE lot` | anyone | `OK lot stage grower` |
| `MACHINES` | anyone | `OK crusher=lot malaxer=lot decanter=lot`, with `-` for an empty one |
| `REGISTER lot grower` | the operator | `OK registered lot` |
| `HANDOFF lot crusher` | the crusher | `OK granted lot crusher` |
| `HANDOFF lot malaxer` | the crusher | `OK granted lot malaxer` |
| `HANDOFF lot decanter` | the malaxer | `OK granted lot decanter` |
| `CLEARED lot` | a station, about its own machine | `OK cleared lot` |

A lot's stages are `waiting`, `crusher`, `malaxer`, `decanter` and `done`. It occupies a machine
from its handoff until that station sends `CLEARED`, even if it has moved on. The crusher and the
malaxer send that after they've handed the lot on, and the decanter's makes the lot `done`.

| Refusal, which changes nothing | Meaning |
|-|-|
| `ERR occupied machine lot` | That lot is in the way. Ask again later. |
| `ERR too_early lot stage` | The lot has only got as far as that stage. |
| `ERR not_handed_off lot machine` | Hand the lot on before you clear it. |
| `ERR already_granted lot machine` | The handoff is a repeat. |
| `ERR already_cleared lot machine` | The confirmation is late or repeated. |
| `ERR exists lot grower` | The name belongs to that grower's lot. |
| `ERR unknown_lot lot` | No lot has that name. |
| `ERR not_allowed` | This connection's role may not send that. |
| `ERR bad_arguments` | A word is missing, extra or malformed. |

The server closes the connection after `ERR unknown_command`, `ERR too_long`, `ERR bad_token`,
`ERR try_later` (too many wrong tokens), `ERR busy` (too many connections) and `ERR unconfirmed`
(a save failed).

After `ERR unconfirmed` or a lost reply, the command may or may not have been saved. Reconnect, sign
in and send it again. That's always safe, and `already_granted`, `already_cleared` or `exists` with
your grower tells you that it was saved before.

## What's proved
These are about the commands once they've been parsed, and assume that Stet's store works.
- Two lots are never in one machine, and a machine with a lot in it never looks empty.
- A handoff is granted only into an empty machine, and leaves it occupied. When the right station
  asks for a lot's next machine, it's granted if that's empty, and otherwise the refusal has the lot
  that's in the way.
- Nothing frees a machine but its own station's confirmation about the lot that occupies it, and that
  always frees it once the lot has moved on. A refused command changes nothing.
- Every lot starts as waiting, goes through the stages in order, keeps its grower and is never
  removed. Only the operator registers one.
- Only a parsed command changes the records, so a dropped connection or a timeout can't.

The order of the stages, entering only an empty machine and freeing one only after its lot has moved
on are also checked on every change, before it's saved.

## What's only tested
- That racing requests take effect one at a time, which the store sees to.
- That a confirmed change survives a crash, a power cut or a failing disk, and that half a line is
  never run.
- Parsing, that each command reaches its function, the wording of replies, signing in, and which
  station may ask for which handoff. The server is compared with a plain model on requests in random
  order.

The server can't see the machines. If a station confirms a batch that's still there, it's believed.
