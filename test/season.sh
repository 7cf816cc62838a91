#!/bin/bash
# A season of the largest lots and requests, and the records that it leaves.
source "$(dirname "$0")/helpers.sh"

start_server --new-mill
sign_in_all
process_season
name=$(good_lot "$season_size")
expect_reply $decanter "WHERE $name" "OK $name done $longest_grower"
expect_reply $decanter MACHINES "$empty_mill"

# Discarded lots stay so after a kill.
discard_season
name=$(moldy_lot "$season_size")
kill_server
start_server
sign_in_all
expect_reply $crusher "WHERE $name" "OK $name discarded $longest_grower"
expect_reply $crusher "HANDOFF $name malaxer" "ERR discarded $name"
expect_reply $crusher "CLEARED $name" "ERR already_cleared $name crusher discarded"
stop_server

# No other user of the machine can read or change the records.
[ -n "$(ls records)" ] || fail "there are no records"
shared=$(ls -ld records records/* | grep -v '^....------' || true)
[ -z "$shared" ] || fail "other users have access to: $shared"

# Records that were blanked are damaged, and no start makes new ones in their place.
cp -r records blanked
for file in blanked/state.0 blanked/state.1; do echo > $file; done
for _ in 1 2; do expect_refused 4 damaged --data blanked; done
DATA_THERE=1 expect_refused 4 damaged --data blanked
expect_refused 2 "already has records" --data blanked --new-mill
for file in blanked/state.0 blanked/state.1; do echo | cmp - $file; done
