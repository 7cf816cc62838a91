#!/bin/bash
# Runs the built server over real sockets: a first start, a race of many clients, a kill, the largest
# request, a season of lots, discards, the records' permissions, blanked records, a full server, floods and
# a mill with twelve malaxers. The test runner sets PROGRAM and PORT, and LOTS can make the season longer.
set -e
umask 000  # so that it's the server that keeps its records private
trap 'kill "$pid" 2> /dev/null || true' EXIT

racers=100
few_files=128
little_memory=32M
lots=${LOTS:-1000}
flags=
machines="OK crusher=- malaxer=- decanter=-"  # what MACHINES shows between lots

token() { echo "secret-token-of-the-$1"; }
TOKENS=$(for role in operator crusher malaxer decanter; do echo "$role:$(token $role)"; done | paste -sd,)
export TOKENS

fail() { echo "$1" >&2; exit 1; }

# Opens a connection, and puts its descriptor in `client`.
connect() { exec {client}<> "/dev/tcp/127.0.0.1/$PORT"; }

# $1, if given, is how many files the server may have open, which decides how many clients fit.
# `flags` has any other flags.
start_server() {
  (
    [ -z "$1" ] || ulimit -n "$1"
    exec "$PROGRAM" --listen "127.0.0.1:$PORT" --data records $flags
  ) &
  pid=$!
  for _ in $(seq 300); do
    (connect) 2> /dev/null && break
    sleep 0.1
  done
  connect
}

kill_server() {
  kill -9 "$pid"
  wait "$pid" 2> /dev/null || true
}

# Expects a start with the flags after $2 to exit with the code $1, and to have $2 in its message.
expect_refused() {
  code=0
  timeout 60 "$PROGRAM" --listen 127.0.0.1:0 "${@:3}" 2> refusal.log || code=$?
  [ $code = "$1" ] || fail "a start with ${*:3} exited with $code"
  grep -q -e "$2" refusal.log || fail "a start with ${*:3} said: $(cat refusal.log)"
}

stop_server() {
  kill "$pid"
  wait "$pid" || fail "the server didn't exit cleanly on SIGTERM"
}

# A server inherits this script's open connections, and they would count against its files.
hang_up() { for client in "$@"; do exec {client}>&-; done; }

# Sends the request $1 on the latest connection, and puts the answer in `reply`.
ask() {
  printf '%s\n' "$1" >&"$client"
  read -r -t 30 -u "$client" reply || reply='no reply'
}

expect_reply() {
  ask "$1"
  [ "$reply" = "$2" ] || fail "$1 gave: $reply"
}

# `read` returns 1 at the end of its input, and more than 128 if it times out.
expect_closed() {
  code=0
  read -r -t 30 -u "$client" reply || code=$?
  [ $code = 1 ] || fail "the connection stayed open"
}

sign_in() { expect_reply "AUTH $(token "$1")" "OK $1"; }

# Gives each role a connection, in a variable that's named after it.
sign_in_all() {
  for role in operator crusher malaxer decanter; do connect; sign_in $role; declare -g "$role=$client"; done
}

# Connects visitors until the server is full, which has to be before there are $1 of them.
fill_server() {
  visitors=()
  while [ ${#visitors[@]} -lt "$1" ]; do
    connect
    ask MACHINES
    [ "$reply" = "$machines" ] || break
    visitors+=("$client")
  done
  [ "$reply" = "ERR busy" ] || fail "after ${#visitors[@]} visitors, the next got: $reply"
  expect_closed
}

# Takes the lot $1 from the crusher to the end, and clears each machine behind it.
finish_lot() {
  client=$crusher
  expect_reply "HANDOFF $1 malaxer" "OK granted $1 malaxer"
  expect_reply "CLEARED $1" "OK cleared $1"
  client=$malaxer
  expect_reply "HANDOFF $1 decanter" "OK granted $1 decanter"
  client=$decanter
  expect_reply "CLEARED $1" "ERR still_in $1 malaxer"
  client=$malaxer
  expect_reply "CLEARED $1" "OK cleared $1"
  client=$decanter
  expect_reply "CLEARED $1" "OK cleared $1"
}

# Registers the lot $1, and takes it through the empty mill.
process_lot() {
  client=$operator
  expect_reply "REGISTER $1 Ana" "OK registered $1"
  client=$crusher
  expect_reply "HANDOFF $1 crusher" "OK granted $1 crusher"
  finish_lot "$1"
}

# Only --new-mill with usable tokens makes records, and they outlast a kill that comes at once.
expect_refused 2 --new-mill --data records
for size in 15 1020; do
  TOKENS="$TOKENS,malaxer:$(printf "%0${size}d" 0)" expect_refused 2 malaxer --data records --new-mill
done
[ ! -e records ] || fail "a refused start made its folder"
flags=--new-mill start_server
kill_server
expect_refused 2 "already has records" --data records --new-mill
start_server
expect_reply MACHINES "OK crusher=- malaxer=- decanter=-"

# Many lots race for the crusher. One wins, and every refusal names it.
sign_in operator
for i in $(seq $racers); do expect_reply "REGISTER race-$i Grower $i" "OK registered race-$i"; done
clients=()
for i in $(seq $racers); do connect; sign_in crusher; clients[i]=$client; done
for i in $(seq $racers); do echo "HANDOFF race-$i crusher" >&"${clients[i]}"; done
for client in "${clients[@]}"; do read -r -t 30 -u "$client" reply; echo "$reply"; done > replies
winner=$(awk '$1 == "OK" { print $3 }' replies)
[ "$(grep -c '^OK granted' replies)" = 1 ] || fail "the race had these winners: $winner"
[ "$(grep -cx "ERR occupied crusher $winner" replies)" = $((racers - 1)) ] || fail "a loser wasn't told of $winner"

# A second server can't use the same records.
code=0
timeout 60 "$PROGRAM" --listen 127.0.0.1:0 --data records || code=$?
[ $code = 3 ] || fail "a second server on the same records exited with $code"

# The crusher is still occupied after a kill.
kill_server
hang_up "${clients[@]}"
start_server
expect_reply MACHINES "OK crusher=$winner malaxer=- decanter=-"

sign_in_all
finish_lot "$winner"

# A season of lots, each with the longest name and grower, registered by the longest line.
grower=$(printf 'g%.0s' $(seq 200))
for i in $(seq "$lots"); do
  printf -v name '%064d' "$i"
  printf -v request '%-1024s' "REGISTER $name $grower"
  client=$operator
  expect_reply "$request" "OK registered $name"
  client=$crusher
  expect_reply "HANDOFF $name crusher" "OK granted $name crusher"
  finish_lot "$name"
done
expect_reply "WHERE $name" "OK $name done $grower"
expect_reply MACHINES "OK crusher=- malaxer=- decanter=-"

# As many lots are discarded from the crusher, each by the longest line, and stay so after a kill.
for i in $(seq "$lots"); do
  printf -v name 'moldy-%058d' "$i"
  printf -v request '%-1024s' "DISCARD $name"
  client=$operator
  expect_reply "REGISTER $name $grower" "OK registered $name"
  client=$crusher
  expect_reply "HANDOFF $name crusher" "OK granted $name crusher"
  client=$operator
  expect_reply "$request" "OK discarded $name"
  client=$crusher
  expect_reply MACHINES "OK crusher=$name malaxer=- decanter=-"
  expect_reply "CLEARED $name" "OK cleared $name discarded"
done
kill_server
hang_up $operator $crusher $malaxer $decanter
start_server
sign_in_all
client=$crusher
expect_reply "WHERE $name" "OK $name discarded $grower"
expect_reply "HANDOFF $name malaxer" "ERR discarded $name"
expect_reply "CLEARED $name" "ERR already_cleared $name crusher discarded"

# A short name with the longest grower gets the most reply for the least request, for the floods below.
client=$operator
expect_reply "REGISTER A $grower" "OK registered A"
stop_server

# No other user of the machine can read or change the records.
[ -n "$(ls records)" ] || fail "there are no records"
shared=$(ls -ld records records/* | grep -v '^....------' || true)
[ -z "$shared" ] || fail "other users have access to: $shared"

# Records that were blanked are damaged, and no start makes new ones in their place.
cp -r records blanked
for file in blanked/state.0 blanked/state.1; do echo > $file; done
for there in 0 0 1; do DATA_THERE=$there expect_refused 4 damaged --data blanked; done
expect_refused 2 "already has records" --data blanked --new-mill
for file in blanked/state.0 blanked/state.1; do echo | cmp - $file; done

# A full server turns a newcomer away without running its request, and still serves its stations.
start_server $few_files
crusher=$client
sign_in crusher
fill_server $few_files

connect
expect_reply "AUTH $(token operator)"$'\n'"REGISTER late Ana" "ERR busy"
expect_closed
client=$crusher
expect_reply "WHERE late" "ERR unknown_lot late"

# There's room again once the visitors have gone.
hang_up "${visitors[@]}"
for _ in $(seq 100); do
  connect
  ask "WHERE late"
  [ "$reply" = "ERR busy" ] || break
  sleep 0.1
done
[ "$reply" = "ERR unknown_lot late" ] || fail "after the visitors left, a newcomer got: $reply"
stop_server

# Fills a server that has little memory with visitors, who each send the line $1 over and over, and
# read nothing. The stations have to be served meanwhile, and the memory mustn't run short.
floods=0
survive_flood() {
  hang_up $operator $crusher $malaxer $decanter
  STET_MEMORY=$little_memory start_server 2> flood.log
  sign_in_all
  fill_server 900

  # The server is paused so that it finds all their requests waiting at once.
  requests=$(yes "$1" | head -c 32000)
  kill -STOP "$pid"
  for client in "${visitors[@]}"; do printf '%s' "$requests" >&"$client"; done
  kill -CONT "$pid"

  floods=$((floods + 1))
  for i in $(seq 20); do process_lot "flood-$floods-$i"; done
  hang_up "${visitors[@]}"
  stop_server
  if grep -E 'memory is short|task stopped' flood.log; then fail "a flood of ${1:0:20} used up the memory"; fi
}

# These are each kind of line that leaves a visitor connected, with the longest reply first.
survive_flood "WHERE A"
survive_flood "WHERE nobody"
survive_flood MACHINES
survive_flood "CLEARED A"
survive_flood "DISCARD A"
survive_flood WHERE
survive_flood "REGISTER A$(printf ' a%.0s' $(seq 507))"

# The largest mill has twelve malaxers. Many requests race to send one lot to different ones.
four_tokens=$TOKENS
for n in $(seq 12 -1 2); do TOKENS+=",malaxer$n:$(token malaxer$n)"; done
hang_up $operator $crusher $malaxer $decanter
start_server
sign_in_all
client=$crusher
expect_reply "HANDOFF A crusher" "OK granted A crusher"
clients=()
for i in $(seq $racers); do connect; sign_in crusher; clients[i]=$client; done
for i in $(seq $racers); do echo "HANDOFF A malaxer$((i % 11 + 2))" >&"${clients[i]}"; done
for client in "${clients[@]}"; do read -r -t 30 -u "$client" reply; echo "$reply"; done > replies
winner=$(awk '$1 == "OK" { print $4 }' replies)
[ "$(grep -c '^OK granted' replies)" = 1 ] || fail "the lot was granted these malaxers: $winner"
[ "$(grep -cxE "ERR (wrong_malaxer|already_granted) A $winner" replies)" = $((racers - 1)) ] \
  || fail "a loser wasn't told of $winner"
hang_up "${clients[@]}"

client=$crusher
expect_reply "CLEARED A" "OK cleared A"
connect
sign_in "$winner"
expect_reply "HANDOFF A decanter" "OK granted A decanter"
expect_reply "CLEARED A" "OK cleared A"
client=$decanter
expect_reply "CLEARED A" "OK cleared A"

# Malaxers 2 to 12 each get a lot with the longest name, and are closed. That makes MACHINES about as
# long as it can be while lots still go through number 1.
client=$operator
expect_reply "CLOSE malaxer" "OK closed malaxer"
row= closed=
for n in $(seq 2 12); do
  printf -v name 'row-%060d' "$n"
  client=$operator
  expect_reply "REGISTER $name Ana" "OK registered $name"
  client=$crusher
  expect_reply "HANDOFF $name crusher" "OK granted $name crusher"
  expect_reply "HANDOFF $name any" "OK granted $name malaxer$n"
  expect_reply "CLEARED $name" "OK cleared $name"
  row+=" malaxer$n=$name" closed+=",malaxer$n"
done
client=$operator
expect_reply "OPEN malaxer" "OK opened malaxer"
for n in $(seq 2 12); do expect_reply "CLOSE malaxer$n" "OK closed malaxer$n"; done
machines="OK crusher=- malaxer=-$row decanter=- closed=${closed#,}"
expect_reply MACHINES "$machines"

# A start can't leave them out, and a flood of that longest reply is survived too.
kill_server
TOKENS=$four_tokens expect_refused 2 "$name.* malaxer12" --data records
survive_flood MACHINES
survive_flood "CLOSE malaxer12"
