#!/bin/bash
# Which starts are refused, and which make records. Each part begins and ends with no folder.
source "$(dirname "$0")/helpers.sh"

# Expects a start with these flags to serve an empty mill.
expect_empty_mill() {
  local visitor
  start_server "$@"
  connect visitor
  expect_reply $visitor MACHINES "$empty_mill"
  stop_server
}

# A start without --new-mill, without TOKENS or with an unusable token makes nothing.
expect_refused 2 --new-mill --data records
(unset TOKENS; expect_refused 2 TOKENS --data records --new-mill)
for size in 15 1020; do
  TOKENS="$TOKENS,malaxer:$(printf "%0${size}d" 0)" expect_refused 2 malaxer --data records --new-mill
done
[ ! -e records ] || fail "a refused start made its folder"

# A new mill's records outlast a kill that comes at once.
start_server --new-mill
kill_server
expect_refused 2 "already has records" --data records --new-mill
expect_empty_mill
rm -r records

# A second server can't use the same records.
start_server --new-mill
expect_refused 3 "another process" --data records
stop_server
rm -r records

# A first start whose port is taken fails, but has made the records.
start_server --new-mill
expect_refused_on_port "$PORT" 1 "already in use" --data blocked --new-mill
stop_server
rm -r records
mv blocked records
expect_refused 2 "already has records" --data records --new-mill
expect_empty_mill
rm -r records

# A folder that's already there keeps its permissions, and the files in it are still private.
mkdir -m 755 records
expect_empty_mill --new-mill
[ "$(stat -c %a records)" = 755 ] || fail "the folder's permissions changed: $(ls -ld records)"
[ "$(stat -c %a records/* | sort -u)" = 600 ] || fail "the files aren't all private: $(ls -l records)"
rm -r records
