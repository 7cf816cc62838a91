#!/bin/bash
# Which starts are refused, and which make records.
source "$(dirname "$0")/helpers.sh"

# Only --new-mill with usable tokens makes records, and they outlast a kill that comes at once.
expect_refused 2 --new-mill --data records
for size in 15 1020; do
  TOKENS="$TOKENS,malaxer:$(printf "%0${size}d" 0)" expect_refused 2 malaxer --data records --new-mill
done
[ ! -e records ] || fail "a refused start made its folder"
start_server --new-mill
kill_server
expect_refused 2 "already has records" --data records --new-mill
start_server
connect visitor
expect_reply $visitor MACHINES "$empty_mill"

# A second server can't use the same records.
expect_refused 3 "another process" --data records
stop_server
