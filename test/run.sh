#!/bin/sh
# Tries the built program, $PROGRAM, on real processes that it has no description of.
set -eu

pids=
trap 'kill $pids 2> /dev/null || true' EXIT

# Runs the program, saves what it prints in the file out, and checks its exit code and last line.
expect() {
  expected_code=$1
  expected_line=$2
  shift 2
  code=0
  "$PROGRAM" "$@" > out 2>&1 || code=$?
  if [ "$code" != "$expected_code" ] || [ "$(tail -n 1 out)" != "$expected_line" ]; then
    echo "$*: expected code $expected_code and '$expected_line', but got code $code:"
    cat out
    exit 1
  fi
}

# Starts a sleep that holds the file open, under the rest of the arguments, and sets $pid.
launch() {
  file=$1
  shift
  "$@" sleep 60 < "$file" > /dev/null 2>&1 &
  pid=$!
  pids="$pids $pid"
  for _ in $(seq 200); do
    for each in $pid $(cat "/proc/$pid/task/$pid/children" 2> /dev/null); do
      if grep -qs '(sleep) S' "/proc/$each/stat"; then return; fi
    done
    sleep 0.05
  done
}

echo one > a
echo one > b
launch a
first=$pid
launch a timeout 60 nice
wrapped=$pid
launch b
other=$pid

expect 1 'Checked 3 jobs: 1 copy to stop, 0 contested outputs.' $first $wrapped $other
grep -q "keep $first " out
grep -q "under timeout $wrapped" out
expect 0 'Checked 2 jobs: 0 copies to stop, 0 contested outputs.' $first $other
expect 2 'elsewhere: "missing": no such file or folder' --programs missing
