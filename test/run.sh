#!/bin/sh
# Runs the built program, $PROGRAM, on the examples and on large input. It starts in an empty folder.
set -eu
examples=$(dirname "$0")/../examples

# Rehearses a workflow against a script, and checks the exit code and the report's last line.
expect_result() {
  code=0
  "$PROGRAM" "$1" "$2" > out || code=$?
  if [ "$code" != "$3" ] || [ "$(tail -n 1 out)" != "Result: $4." ]; then
    echo "$1 with $2: expected $3 and '$4', but got $code and '$(tail -n 1 out)'"
    exit 1
  fi
}

clean='failed, and was cleanly rolled back'
unclean='failed, and was NOT fully rolled back'
onboarding=$examples/onboarding.flow

expect_result "$examples/order.flow" "$examples/order.script" 3 "order $unclean"
expect_result "$onboarding" "$examples/flaky.script" 0 "onboarding completed"
expect_result "$onboarding" "$examples/slow-deploy.script" 1 "onboarding $clean"
expect_result "$onboarding" "$examples/refund-fails.script" 3 "onboarding $unclean"
expect_result "$onboarding" "$examples/no-answer.script" 3 "onboarding $unclean"

echo 'last: fail' > last-fails

# 20,000 actions, one after another and then side by side, are all undone.
for group in scope parallel; do
  {
    echo "workflow w { $group g {"
    seq 20000 | sed 's/.*/do a& undo u&/'
    echo '} do last undo nothing }'
  } > wide
  expect_result wide last-fails 1 "w $clean"
  [ "$(grep -c ' started to undo ' out)" = 20000 ]
done

# The deepest nesting that's allowed fits on the stack.
{
  echo 'workflow w {'
  seq 1000 | sed 's/.*/do a& undo u& scope s& limit 1d {/'
  echo 'do last undo nothing }'
  seq 1000 | sed 's/.*/}/'
} > deep
expect_result deep last-fails 1 "w $clean"

echo 'workflow w { do last retry 100000 wait 1h undo nothing }' > stubborn
expect_result stubborn last-fails 1 "w $clean"
[ "$(grep -c ' FAILED' out)" = 100001 ]

# 20,000 failures are tolerated, and none of those actions is undone.
{
  echo 'workflow w {'
  seq 20000 | sed 's/.*/do a& retry 1 tolerate "dup &" undo u&/'
  echo 'do last undo nothing }'
} > lenient
{ seq 20000 | sed 's/.*/a&: fail "dup &"/'; cat last-fails; } > all-fail
expect_result lenient all-fail 1 "w $clean"
[ "$(grep -c ' FAILED, but tolerated ' out)" = 20000 ]
[ "$(grep -c ' started' out)" = 20001 ]

# Expects a rehearsal to be refused as too long, at a line of this step or group.
expect_too_long() {
  code=0
  "$PROGRAM" "$1" "$2" > out 2> err || code=$?
  message="rehearse: the rehearsal is too long: \`$3\` would take its timeline past 1,000,000 lines"
  if [ "$code" != 2 ] || [ -s out ] || [ "$(cat err)" != "$message" ]; then
    echo "$1 with $2: expected 2 and '$message', but got $code and '$(cat err)'"
    exit 1
  fi
}

# Counts the lines between the heading of the last report's timeline and the blank line after it.
timeline_size() { sed '1d; /^$/,$d' out | wc -l; }

echo 'workflow w { do last retry 499998 undo u }' > just-under
expect_result just-under last-fails 1 "w $clean"
[ "$(timeline_size)" -eq 999999 ]

echo 'last: fail times 499999, ok' > last-recovers
echo 'workflow w { do last retry 999999999 undo u }' > endless
expect_result endless last-recovers 0 "w completed"
[ "$(timeline_size)" -eq 1000000 ]

echo 'workflow w { do last retry 499999 undo u }' > just-over
expect_too_long just-over last-fails w
expect_too_long endless last-fails last

# Line 1,000,001 is the one that says that `a` is waiting to retry its undo.
echo 'workflow w { do a undo ua retry 999999999 wait 1m do b undo ub }' > endless-undo
echo 'b: fail  ua: fail' > undo-fails
expect_too_long endless-undo undo-fails a

echo 'workflow w retry 999999999 { scope s limit 0s { do last undo u } }' > endless-group
expect_too_long endless-group last-fails s

# Sweeps with these arguments, and checks the exit code and the report's last line.
expect_sweep() {
  expected_code=$1 counts=$2 code=0
  shift 2
  "$PROGRAM" --sweep "$@" > out || code=$?
  if [ "$code" != "$expected_code" ] || [ "$(tail -n 1 out)" != "Result: $counts." ]; then
    echo "--sweep $*: expected $expected_code and '$counts', but got $code and '$(tail -n 1 out)'"
    exit 1
  fi
}

expect_sweep 3 '16 clean, 1 NOT clean' fail "$onboarding"
grep -qx '  send_welcome: fail  # leaves 10, first countersign_contract' out

expect_sweep 1 '1001 clean, 0 NOT clean' fail deep

# Over 10,000 trials, of which one is listed for each fault.
{
  echo 'workflow w {'
  seq 100 | sed 's/.*/do a& undo u&/'
  echo 'do last undo nothing }'
} > chain
expect_sweep 3 '101 clean, 301 NOT clean' both --undos chain
grep -qx '  last: fail  u100: hang  # leaves 100, first a100' out

# Each trial has the whole limit on lines to itself.
expect_sweep 1 '2 clean, 0 NOT clean' fail just-under
grep -qx '  last: fail times 499998, ok' out
expect_sweep 3 '0 clean, 1 NOT clean' fail just-over
grep -qx "Can't be rehearsed" out
