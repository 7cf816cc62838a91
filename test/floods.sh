#!/bin/bash
# Visitors flood a server that has little memory, and that already holds a season's lots.
source "$(dirname "$0")/helpers.sh"

little_memory=32M

# Fills a server that has little memory with visitors, who each send the line $1 over and over, and
# read nothing. The stations have to be served meanwhile, and the memory mustn't run short. $2 is
# what MACHINES shows between lots.
floods=0
survive_flood() {
  local requests visitor i
  STET_MEMORY=$little_memory start_server 2> flood.log
  sign_in_all
  fill_server 900 "$2"

  # The server is paused so that it finds all their requests waiting at once.
  requests=$(yes "$1" | head -c 32000)
  kill -STOP "$pid"
  for visitor in "${visitors[@]}"; do printf '%s' "$requests" >&"$visitor"; done
  kill -CONT "$pid"

  floods=$((floods + 1))
  for i in $(seq 20); do
    register "flood-$floods-$i" Ana
    process_lot "flood-$floods-$i"
  done
  hang_up "${visitors[@]}"
  stop_server
  if grep -E 'memory is short|task stopped' flood.log; then fail "a flood of ${1:0:20} used up the memory"; fi
}

start_server --new-mill
sign_in_all
process_season
discard_season
register A "$longest_grower"  # This gets the most reply for the least request.
stop_server

# These are each kind of line that leaves a visitor connected, with the longest reply first.
most_words="REGISTER A$(printf ' a%.0s' $(seq 507))"
for line in "WHERE A" "WHERE nobody" MACHINES "CLEARED A" "DISCARD A" WHERE "$most_words"; do
  survive_flood "$line" "$empty_mill"
done

# In the largest mill, malaxers 2 to 12 each get a lot with the longest name, and are closed. That
# makes MACHINES about as long as it can be while lots still go through number 1.
TOKENS=$all_tokens
start_server
sign_in_all
expect_reply $operator "CLOSE malaxer" "OK closed malaxer"
row= closed=
for n in $(seq 2 12); do
  printf -v name 'row-%060d' "$n"
  register "$name" Ana
  hand_off $crusher "$name" crusher
  expect_reply $crusher "HANDOFF $name any" "OK granted $name malaxer$n"
  clear_lot $crusher "$name"
  row+=" malaxer$n=$name" closed+=",malaxer$n"
done
expect_reply $operator "OPEN malaxer" "OK opened malaxer"
for n in $(seq 2 12); do expect_reply $operator "CLOSE malaxer$n" "OK closed malaxer$n"; done
full_mill="OK crusher=- malaxer=-$row decanter=- closed=${closed#,}"
expect_reply $operator MACHINES "$full_mill"

# A start can't leave them out, and a flood of that longest reply is survived too.
kill_server
TOKENS=$four_tokens expect_refused 2 "$name.* malaxer12" --data records
for line in MACHINES "CLOSE malaxer12"; do survive_flood "$line" "$full_mill"; done
