#!/bin/bash
# A hundred clients race for a machine, and then for a lot.
source "$(dirname "$0")/helpers.sh"

racers=100

# Sends each of these requests from a crusher's terminal of its own, all at once, and expects one to
# be granted. The replies are left in the file `replies`.
race() {
  local requests=("$@") terminals=() crusher i
  for i in "${!requests[@]}"; do sign_in crusher; terminals[i]=$crusher; done
  for i in "${!requests[@]}"; do echo "${requests[i]}" >&"${terminals[i]}"; done
  for i in "${!requests[@]}"; do read -r -t 30 -u "${terminals[i]}" reply; echo "$reply"; done > replies
  [ "$(grep -c '^OK granted' replies)" = 1 ] || fail "the race had these winners: $(grep ^OK replies)"
}

# Expects every loser's reply to match the pattern $1.
expect_losers() {
  [ "$(grep -cxE "$1" replies)" = $((racers - 1)) ] || fail "a loser wasn't told: $1"
}

# Many lots race for the crusher. One wins, and every refusal names it.
start_server --new-mill
sign_in operator
requests=()
for i in $(seq $racers); do
  register "race-$i" "Grower $i"
  requests+=("HANDOFF race-$i crusher")
done
race "${requests[@]}"
winner=$(awk '$1 == "OK" { print $3 }' replies)
expect_losers "ERR occupied crusher $winner"

# The crusher is still occupied after a kill.
kill_server
start_server
sign_in_all
expect_reply $crusher MACHINES "OK crusher=$winner malaxer=- decanter=-"
bring_to_decanter "$winner"
expect_confirmations_in_order "$winner"
stop_server
rm -r records

# The largest mill has twelve malaxers. Many requests race to send one lot to different ones.
TOKENS=$all_tokens start_server --new-mill
sign_in_all
register A Ana
hand_off $crusher A crusher
requests=()
for i in $(seq $racers); do requests+=("HANDOFF A malaxer$((i % 11 + 2))"); done
race "${requests[@]}"
winner=$(awk '$1 == "OK" { print $4 }' replies)
expect_losers "ERR (wrong_malaxer|already_granted) A $winner"

sign_in "$winner"
clear_lot $crusher A
hand_off "${!winner}" A decanter
clear_lot "${!winner}" A
clear_lot $decanter A
stop_server
