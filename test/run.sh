#!/bin/sh
# Tests the output and exit codes of the built program, $PROGRAM. It runs in an empty folder.
set -eu

example=$(dirname "$0")/../examples/pacific.json

# Runs a command, saves what it prints in the files out and err, and checks its exit code.
expect_exit() {
  expected_code=$1
  shift
  code=0
  "$@" > out 2> err || code=$?
  if [ "$code" != "$expected_code" ]; then
    echo "$*: expected exit code $expected_code, but got $code: $(cat err)"
    exit 1
  fi
}

# This is the example in README.md.
cat > expected <<'END'
2 gaps in diversion coverage

Gap 1: 33 min 53.048548 s, 276.897 nm
  from 2027-01-06T11:50:08.025138Z  34.930619N 158.766390E  900.000 nm along the route
  to   2027-01-06T12:24:01.073686Z  34.122130N 164.278299E  1176.897 nm along the route

Gap 2: 13 min 48.846182 s, 115.678 nm
  from 2027-01-06T14:38:42.549256Z  28.692810N 174.750326W  2297.520 nm along the route
  to   2027-01-06T14:52:31.395438Z  27.954965N 172.728440W  2413.198 nm along the route
END
expect_exit 1 "$PROGRAM" "$example"
diff expected out
expect_exit 1 "$PROGRAM" < "$example"
diff expected out
expect_exit 1 "$PROGRAM" --briefing "$example"
diff "${example%.json}-briefing.txt" out

sed 's/"max_distance_nm": 900/"max_distance_nm": 1200/; s/T15:00/T17:00/' "$example" > covered.json
expect_exit 0 "$PROGRAM" covered.json
grep -q 'No gaps' out

expect_exit 2 "$PROGRAM" missing
grep -q 'no such file or folder' err
