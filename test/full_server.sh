#!/bin/bash
# A server that has run out of places for clients.
source "$(dirname "$0")/helpers.sh"

few_files=128

# A full server turns a newcomer away without running its request, and still serves its stations.
(ulimit -n $few_files; run_server --new-mill) &
await_server
sign_in crusher
fill_server $few_files "$empty_mill"

connect newcomer
expect_reply $newcomer "AUTH $(token operator)"$'\n'"REGISTER late Ana" "ERR busy"
expect_closed $newcomer
expect_reply $crusher "WHERE late" "ERR unknown_lot late"

# There's room again once the visitors have gone.
hang_up "${visitors[@]}"
for _ in $(seq 100); do
  connect newcomer
  ask $newcomer "WHERE late"
  [ "$reply" = "ERR busy" ] || break
  sleep 0.1
done
[ "$reply" = "ERR unknown_lot late" ] || fail "after the visitors left, a newcomer got: $reply"
stop_server
