# What the scripts share. Each runs the built server over real sockets, in a folder of its own.
# The test runner sets PROGRAM and PORT, and LOTS can make a season longer.
set -e
umask 000  # so that it's the server that keeps its records private
trap 'kill "$pid" 2> /dev/null || true' EXIT

fail() { echo "$1" >&2; exit 1; }

# ## Tokens

token() { echo "secret-token-of-the-$1"; }

tokens_for() {
  local role
  for role in "$@"; do echo "$role:$(token "$role")"; done | paste -sd,
}

four_tokens=$(tokens_for operator crusher malaxer decanter)
all_tokens=$four_tokens,$(tokens_for malaxer{12..2})
export TOKENS=$four_tokens

# ## Starting and stopping

# Becomes the server, on the folder `records` and with these flags.
run_server() { exec "$PROGRAM" --listen "127.0.0.1:$PORT" --data records "$@"; }

# Waits until the latest background job is listening, and takes it for the server.
await_server() {
  pid=$!
  for _ in $(seq 300); do
    (connect probe) 2> /dev/null && return
    sleep 0.1
  done
  fail "the server didn't start"
}

start_server() {
  run_server "$@" &
  await_server
}

kill_server() {
  kill -9 "$pid"
  wait "$pid" 2> /dev/null || true
  hang_up_all
}

stop_server() {
  kill "$pid"
  wait "$pid" || fail "the server didn't exit cleanly on SIGTERM"
  hang_up_all
}

# Expects a start on the port $1, with the flags after $3, to exit with the code $2 and to say $3.
expect_refused_on_port() {
  local code=0
  timeout 60 "$PROGRAM" --listen "127.0.0.1:$1" "${@:4}" 2> refusal.log || code=$?
  [ $code = "$2" ] || fail "a start with ${*:4} exited with $code"
  grep -q -e "$3" refusal.log || fail "a start with ${*:4} said: $(cat refusal.log)"
}

# The same on a free port.
expect_refused() { expect_refused_on_port 0 "$@"; }

# ## Clients

connections=()

# Opens a connection, and puts its descriptor in the variable that's named $1.
connect() {
  local descriptor
  exec {descriptor}<> "/dev/tcp/127.0.0.1/$PORT" || return
  connections+=("$descriptor")
  printf -v "$1" %s "$descriptor"
}

hang_up() {
  local descriptor
  for descriptor in "$@"; do exec {descriptor}>&-; done
}

# The next server would inherit this script's connections, and they'd count against its files.
hang_up_all() {
  hang_up "${connections[@]}"
  connections=()
}

# Sends the request $2 on the connection $1, and puts the answer in `reply`.
ask() {
  printf '%s\n' "$2" >&"$1"
  read -r -t 30 -u "$1" reply || reply='no reply'
}

expect_reply() {
  ask "$1" "$2"
  [ "$reply" = "$3" ] || fail "$2 gave: $reply"
}

# `read` returns 1 at the end of its input, and more than 128 if it times out.
expect_closed() {
  local code=0
  read -r -t 30 -u "$1" reply || code=$?
  [ $code = 1 ] || fail "the connection stayed open"
}

# Gives each of these roles a connection, in a variable that's named after it.
sign_in() {
  local role
  for role in "$@"; do
    connect "$role"
    expect_reply "${!role}" "AUTH $(token "$role")" "OK $role"
  done
}

sign_in_all() { sign_in operator crusher malaxer decanter; }

# Connects visitors, who each get the reply $2 to MACHINES, until the server is full. That has to be
# before there are $1 of them. Their connections are left in `visitors`.
fill_server() {
  local visitor
  visitors=()
  while [ ${#visitors[@]} -lt "$1" ]; do
    connect visitor
    ask $visitor MACHINES
    [ "$reply" = "$2" ] || break
    visitors+=("$visitor")
  done
  [ "$reply" = "ERR busy" ] || fail "after ${#visitors[@]} visitors, the next got: $reply"
  expect_closed $visitor
}

# ## Lots
# These use the connections from `sign_in_all`.

empty_mill="OK crusher=- malaxer=- decanter=-"
longest_grower=$(printf 'g%.0s' $(seq 200))

register() { expect_reply $operator "REGISTER $1 $2" "OK registered $1"; }
hand_off() { expect_reply "$1" "HANDOFF $2 $3" "OK granted $2 $3"; }
clear_lot() { expect_reply "$1" "CLEARED $2" "OK cleared $2"; }

# Takes the lot $1 from the crusher to the decanter. It still occupies the malaxer.
bring_to_decanter() {
  hand_off $crusher "$1" malaxer
  clear_lot $crusher "$1"
  hand_off $malaxer "$1" decanter
}

# Expects the decanter's confirmation of the lot $1 to be refused until the malaxer has sent its own.
expect_confirmations_in_order() {
  expect_reply $decanter "CLEARED $1" "ERR still_in $1 malaxer"
  clear_lot $malaxer "$1"
  clear_lot $decanter "$1"
}

# Takes the waiting lot $1 through the mill, and checks the order of its last confirmations.
process_lot() {
  hand_off $crusher "$1" crusher
  bring_to_decanter "$1"
  expect_confirmations_in_order "$1"
}

# ## A season

season_size=${LOTS:-1000}

# These give the name of a season's lot number $1, which is as long as a name can be.
good_lot() { printf '%064d' "$1"; }
moldy_lot() { printf 'moldy-%058d' "$1"; }

# Takes a season of lots through the mill. Each has the longest grower, and the longest line registers it.
process_season() {
  local i name request
  for i in $(seq "$season_size"); do
    name=$(good_lot "$i")
    printf -v request '%-1024s' "REGISTER $name $longest_grower"
    expect_reply $operator "$request" "OK registered $name"
    process_lot "$name"
  done
}

# Discards as many lots from the crusher, each by the longest line.
discard_season() {
  local i name request
  for i in $(seq "$season_size"); do
    name=$(moldy_lot "$i")
    printf -v request '%-1024s' "DISCARD $name"
    register "$name" "$longest_grower"
    hand_off $crusher "$name" crusher
    expect_reply $operator "$request" "OK discarded $name"
    expect_reply $crusher MACHINES "OK crusher=$name malaxer=- decanter=-"
    expect_reply $crusher "CLEARED $name" "OK cleared $name discarded"
  done
}
