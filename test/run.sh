#!/bin/sh
# Tests what a simulated machine can't show: the computer's own time zone, a full disk and lost
# warnings.
set -eu

expect_exit() {
  expected_code=$1
  shift
  code=0
  "$@" 2> err || code=$?
  if [ "$code" != "$expected_code" ]; then
    echo "$*: expected exit code $expected_code, but got $code: $(cat err)" >&2
    exit 1
  fi
}

# In Britain the clocks go forward between these shifts, which leaves 7 hours of rest.
cat > shifts.csv <<END
name,start,end,skills,min,max
Evening,2027-03-27 20:00,23:00,,1,1
Morning,2027-03-28 07:00,09:00,,1,1
END
cat > people.csv <<END
name,skills,available,max_shifts,max_hours,preferences
Ann,,always,,,
END

expect_exit 0 env TZ=UTC "$PROGRAM" shifts.csv people.csv --rest 8h > out
expect_exit 1 env TZ=GMT0BST,M3.5.0/1,M10.5.0 "$PROGRAM" shifts.csv people.csv --rest 8h > out
expect_exit 2 env TZ=Nowhere "$PROGRAM" shifts.csv people.csv --rest 8h > out
if [ -w /dev/full ]; then
  expect_exit 5 "$PROGRAM" shifts.csv people.csv --rest 8h --zone UTC > /dev/full
  expect_exit 5 "$PROGRAM" shifts.csv people.csv --rest 8h --zone UTC --csv > /dev/full
fi

# A warning that can't be written changes neither the answer nor the exit code.
echo "Bo,cok,always,,," >> people.csv
run() { "$PROGRAM" shifts.csv people.csv --rest 8h --zone UTC "$@"; }
expect_exit 0 run > expected
grep -q 'warning: no shift needs the skill "cok"' err

run > out 2>&-
cmp expected out
if [ -w /dev/full ]; then
  run > out 2> /dev/full
  cmp expected out
fi

# This leaves 4 as a pipe whose reader has gone.
mkfifo pipe
exec 3<> pipe 4> pipe 3<&-
run > out 2>&4
cmp expected out

# Nor does anything that --csv sends to standard error.
echo "Night,2027-03-29 20:00,23:00,,3,3" >> shifts.csv
to_closed() { run "$@" 2>&-; }
to_broken_pipe() { run "$@" 2>&4; }
expect_exit 6 run --csv --gaps > expected
grep -q 'it has 1 gap' err
for lossy_run in to_closed to_broken_pipe; do
  expect_exit 6 "$lossy_run" --csv --gaps > out
  cmp expected out
  expect_exit 1 "$lossy_run" --csv > out
  cmp /dev/null out
done
