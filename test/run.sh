#!/bin/bash
# Runs the built server over real sockets: a first start, a race of many clients, a kill, the largest
# request, a season of lots, discards, the records' permissions, blanked records, a full server, floods and
# a mill with twelve malaxers.
source "$(dirname "$0")/helpers.sh"

racers=100
few_files=128
little_memory=32M
lots=${LOTS:-1000}

# Sends each of these requests from a crusher's terminal of its own, all at once, and expects one to
# be granted. The replies are left in the file `replies`.
race() {
  local requests=("$@") terminals=() crusher i
  for i in "${!requests[@]}"; do sign_in crusher; terminals[i]=$crusher; done
  for i in "${!requests[@]}"; do echo "${requests[i]}" >&"${terminals[i]}"; done
  for i in "${!requests[@]}"; do read -r -t 30 -u "${terminals[i]}" reply; echo "$reply"; done > replies
  [ "$(grep -c '^OK granted' replies)" = 1 ] || fail "the race had these winners: $(grep ^OK replies)"
}

# Expects every loser's reply to match the pattern $1.
expect_losers() {
  [ "$(grep -cxE "$1" replies)" = $((racers - 1)) ] || fail "a loser wasn't told: $1"
}

# Only --new-mill with usable tokens makes records, and they outlast a kill that comes at once.
expect_refused 2 --new-mill --data records
for size in 15 1020; do
  TOKENS="$TOKENS,malaxer:$(printf "%0${size}d" 0)" expect_refused 2 malaxer --data records --new-mill
done
[ ! -e records ] || fail "a refused start made its folder"
start_server --new-mill
kill_server
expect_refused 2 "already has records" --data records --new-mill
start_server
connect visitor
expect_reply $visitor MACHINES "$empty_mill"

# Many lots race for the crusher. One wins, and every refusal names it.
sign_in operator
requests=()
for i in $(seq $racers); do
  register "race-$i" "Grower $i"
  requests+=("HANDOFF race-$i crusher")
done
race "${requests[@]}"
winner=$(awk '$1 == "OK" { print $3 }' replies)
expect_losers "ERR occupied crusher $winner"

# A second server can't use the same records.
expect_refused 3 "another process" --data records

# The crusher is still occupied after a kill.
kill_server
start_server
sign_in_all
expect_reply $crusher MACHINES "OK crusher=$winner malaxer=- decanter=-"
bring_to_decanter "$winner"
expect_confirmations_in_order "$winner"

# A season of lots, each with the longest name and grower, registered by the longest line.
for i in $(seq "$lots"); do
  printf -v name '%064d' "$i"
  printf -v request '%-1024s' "REGISTER $name $longest_grower"
  expect_reply $operator "$request" "OK registered $name"
  process_lot "$name"
done
expect_reply $decanter "WHERE $name" "OK $name done $longest_grower"
expect_reply $decanter MACHINES "$empty_mill"

# As many lots are discarded from the crusher, each by the longest line, and stay so after a kill.
for i in $(seq "$lots"); do
  printf -v name 'moldy-%058d' "$i"
  printf -v request '%-1024s' "DISCARD $name"
  register "$name" "$longest_grower"
  hand_off $crusher "$name" crusher
  expect_reply $operator "$request" "OK discarded $name"
  expect_reply $crusher MACHINES "OK crusher=$name malaxer=- decanter=-"
  expect_reply $crusher "CLEARED $name" "OK cleared $name discarded"
done
kill_server
start_server
sign_in_all
expect_reply $crusher "WHERE $name" "OK $name discarded $longest_grower"
expect_reply $crusher "HANDOFF $name malaxer" "ERR discarded $name"
expect_reply $crusher "CLEARED $name" "ERR already_cleared $name crusher discarded"

# A short name with the longest grower gets the most reply for the least request, for the floods below.
register A "$longest_grower"
stop_server

# No other user of the machine can read or change the records.
[ -n "$(ls records)" ] || fail "there are no records"
shared=$(ls -ld records records/* | grep -v '^....------' || true)
[ -z "$shared" ] || fail "other users have access to: $shared"

# Records that were blanked are damaged, and no start makes new ones in their place.
cp -r records blanked
for file in blanked/state.0 blanked/state.1; do echo > $file; done
for _ in 1 2; do expect_refused 4 damaged --data blanked; done
DATA_THERE=1 expect_refused 4 damaged --data blanked
expect_refused 2 "already has records" --data blanked --new-mill
for file in blanked/state.0 blanked/state.1; do echo | cmp - $file; done

# A full server turns a newcomer away without running its request, and still serves its stations.
(ulimit -n $few_files; run_server) &
await_server
sign_in crusher
fill_server $few_files "$empty_mill"

connect newcomer
expect_reply $newcomer "AUTH $(token operator)"$'\n'"REGISTER late Ana" "ERR busy"
expect_closed $newcomer
expect_reply $crusher "WHERE late" "ERR unknown_lot late"

# There's room again once the visitors have gone.
hang_up "${visitors[@]}"
for _ in $(seq 100); do
  connect newcomer
  ask $newcomer "WHERE late"
  [ "$reply" = "ERR busy" ] || break
  sleep 0.1
done
[ "$reply" = "ERR unknown_lot late" ] || fail "after the visitors left, a newcomer got: $reply"
stop_server

# Fills a server that has little memory with visitors, who each send the line $1 over and over, and
# read nothing. The stations have to be served meanwhile, and the memory mustn't run short. $2 is
# what MACHINES shows between lots.
floods=0
survive_flood() {
  local requests visitor i
  STET_MEMORY=$little_memory start_server 2> flood.log
  sign_in_all
  fill_server 900 "$2"

  # The server is paused so that it finds all their requests waiting at once.
  requests=$(yes "$1" | head -c 32000)
  kill -STOP "$pid"
  for visitor in "${visitors[@]}"; do printf '%s' "$requests" >&"$visitor"; done
  kill -CONT "$pid"

  floods=$((floods + 1))
  for i in $(seq 20); do
    register "flood-$floods-$i" Ana
    process_lot "flood-$floods-$i"
  done
  hang_up "${visitors[@]}"
  stop_server
  if grep -E 'memory is short|task stopped' flood.log; then fail "a flood of ${1:0:20} used up the memory"; fi
}

# These are each kind of line that leaves a visitor connected, with the longest reply first.
most_words="REGISTER A$(printf ' a%.0s' $(seq 507))"
for line in "WHERE A" "WHERE nobody" MACHINES "CLEARED A" "DISCARD A" WHERE "$most_words"; do
  survive_flood "$line" "$empty_mill"
done

# The largest mill has twelve malaxers. Many requests race to send one lot to different ones.
TOKENS=$all_tokens
start_server
sign_in_all
hand_off $crusher A crusher
requests=()
for i in $(seq $racers); do requests+=("HANDOFF A malaxer$((i % 11 + 2))"); done
race "${requests[@]}"
winner=$(awk '$1 == "OK" { print $4 }' replies)
expect_losers "ERR (wrong_malaxer|already_granted) A $winner"

sign_in "$winner"
clear_lot $crusher A
hand_off "${!winner}" A decanter
clear_lot "${!winner}" A
clear_lot $decanter A

# Malaxers 2 to 12 each get a lot with the longest name, and are closed. That makes MACHINES about as
# long as it can be while lots still go through number 1.
expect_reply $operator "CLOSE malaxer" "OK closed malaxer"
row= closed=
for n in $(seq 2 12); do
  printf -v name 'row-%060d' "$n"
  register "$name" Ana
  hand_off $crusher "$name" crusher
  expect_reply $crusher "HANDOFF $name any" "OK granted $name malaxer$n"
  clear_lot $crusher "$name"
  row+=" malaxer$n=$name" closed+=",malaxer$n"
done
expect_reply $operator "OPEN malaxer" "OK opened malaxer"
for n in $(seq 2 12); do expect_reply $operator "CLOSE malaxer$n" "OK closed malaxer$n"; done
full_mill="OK crusher=- malaxer=-$row decanter=- closed=${closed#,}"
expect_reply $operator MACHINES "$full_mill"

# A start can't leave them out, and a flood of that longest reply is survived too.
kill_server
TOKENS=$four_tokens expect_refused 2 "$name.* malaxer12" --data records
for line in MACHINES "CLOSE malaxer12"; do survive_flood "$line" "$full_mill"; done
