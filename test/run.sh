#!/bin/sh
# Runs the built program, $PROGRAM, with real processes, signals and locks. It starts in an empty
# folder, and each case gets a fresh copy of the example campaign.
set -eu
example=$(cd "$(dirname "$0")/../example" && pwd)
top=$PWD

# Local time is near noon, so no case crosses midnight.
TZ="NOON$(($(date -u +%-H) - 12))"
export TZ

fail() { echo "$case_name: $*"; exit 1; }

# Starts a case. Its second argument, if any, is the body of the sending command.
begin() {
  case_name=$1
  cp -R "$example" "$top/$1"
  cd "$top/$1"
  if [ $# = 2 ]; then printf '#!/bin/sh\n%s\n' "$2" > send.sh; fi
  "$PROGRAM" init > /dev/null
}

# Runs followup, saves what it prints in the file out, and checks its exit code.
expect_exit() {
  expected=$1
  shift
  code=0
  "$PROGRAM" "$@" > out 2>&1 || code=$?
  [ "$code" = "$expected" ] || fail "$*: expected exit code $expected, but got $code: $(cat out)"
}

expect_text() { grep -qF -- "$2" "$1" || fail "expected '$2' in $1, but got: $(cat "$1")"; }
expect_log() { [ "$(echo $(cat log))" = "$1" ] || fail "expected '$1', but got: $(cat log)"; }

wait_for_file() {
  for _ in $(seq 600); do
    if [ -s "$1" ]; then return; fi
    sleep 0.05
  done
  fail "$1 never appeared"
}

begin example
expect_exit 0 run
expect_text out 'sent hello.txt to bob@example.net'
[ "$(ls mail/sent | wc -l)" = 2 ] || fail "expected two copies"
expect_exit 0 status
expect_text out 'dev@example.net: opted out'

# The command can see its own intent in the ledger.
begin intent 'grep -qF "$FOLLOWUP_MESSAGE_ID" state/ledger.json && grep -q in_flight state/ledger.json'
expect_exit 0 run

# FOLLOWUP_CC is set even if it's empty, and never inherited.
begin copied 'echo "[${FOLLOWUP_CC-unset}]" $(sed -n "/^\$/q; /^Cc:/p") >> log'
sed -i '1s/$/,cc/; 2s/$/,Raj+x@Example.org/; 3,$s/$/,/' contacts.csv
(export FOLLOWUP_CC=zed@example.net; expect_exit 0 run)
expect_log '[Raj+x@Example.org] Cc: Raj+x@Example.org []'

# A kill takes the whole tree with it, even a process that has left its session.
begin killed 'echo "$FOLLOWUP_TO" >> log
[ -e pid ] || { setsid sh -c "echo \$\$ > pid; exec sleep 60" & wait; }'
"$PROGRAM" run > /dev/null &
wait_for_file pid
kill -KILL $!
expect_exit 3 run
if kill -0 "$(cat pid)" 2> /dev/null; then fail "the old command outlived the lock"; fi
expect_text out 'followup resolve 1 resend'
expect_log 'ann@example.org bob@example.net'

begin killed_after_copy 'echo "$FOLLOWUP_TO" >> log
cat > "mail/sent/$FOLLOWUP_TO"
[ -e pid ] || { echo $$ > pid; sleep 60; }'
"$PROGRAM" run > /dev/null &
wait_for_file pid
kill -KILL $!
expect_exit 0 run
expect_log 'ann@example.org bob@example.net'

# If the process that would clear the tree away is killed too, a delivery can outlive the run. It
# still holds the locks, so the next run waits even with state/lock gone, and then finds its copy.
for lock in kept removed; do
  begin "survivor_$lock" 'echo "$FOLLOWUP_TO" >> log
  [ -e tracker ] || {
    (
      echo $PPID > tracker
      for _ in $(seq 600); do [ -e go ] || sleep 0.05; done
      echo "Message-ID: <$FOLLOWUP_MESSAGE_ID>" > mail/sent/late
    ) &
    wait
  }'
  "$PROGRAM" run > /dev/null &
  wait_for_file tracker
  kill -STOP $!  # so that it dies with the message in flight
  kill -KILL "$(cat tracker)" $!
  if [ $lock = removed ]; then rm state/lock; fi
  (sleep 1; touch go) &
  expect_exit 0 run
  expect_log 'ann@example.org bob@example.net'
done

begin terminated 'echo $$ > pid
for _ in $(seq 600); do [ -e go ] || sleep 0.05; done
echo "$FOLLOWUP_TO" >> log'
"$PROGRAM" run > /dev/null &
wait_for_file pid
kill -TERM $!
touch go
code=0
wait $! 2> /dev/null || code=$?
[ "$code" = 143 ] || fail "expected to end by SIGTERM, but got $code"
expect_log 'ann@example.org'
expect_exit 0 run

# As with a sendmail that delivers in the background.
begin background '(sleep 0.3; echo "$FOLLOWUP_TO" >> log) &'
expect_exit 0 run
expect_log 'ann@example.org bob@example.net'

begin left_running 'sleep 60 &'
sed -i 's/"send":/"send_timeout_seconds": 1, "send":/' followup.json
expect_exit 1 run
expect_text out 'may have sent hello.txt to ann@example.org'

begin not_started
chmod -x send.sh
expect_exit 1 run
expect_text out 'Used today: 0 of 2.'
rm send.sh
expect_exit 1 run
expect_text out "didn't send hello.txt to ann@example.org"

begin lock_removed 'echo "$FOLLOWUP_TO" >> log
[ -e pid ] || { echo $$ > pid; sleep 1; }'
"$PROGRAM" run > /dev/null &
wait_for_file pid
rm state/lock
expect_exit 0 run
wait
expect_log 'ann@example.org bob@example.net'

# Locking the campaign's folder doesn't keep what's in it from being links.
begin linked
mkdir ../elsewhere
for name in contacts.csv followup.json mail opt-outs.txt state templates; do
  mv "$name" ../elsewhere
  ln -s "../elsewhere/$name" .
done
expect_exit 0 run
expect_text out 'Used today: 2 of 2.'

begin together 'sleep 0.1; echo "$FOLLOWUP_TO" >> log'
for _ in 1 2 3 4 5 6; do "$PROGRAM" run > /dev/null & done
wait
expect_log 'ann@example.org bob@example.net'
