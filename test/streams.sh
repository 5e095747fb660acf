#!/bin/sh
# Runs the built program, $PROGRAM, on real streams, most of which fail. It starts in an empty folder.
set -eu

# Runs the program, and leaves its exit code and its standard error in files.
run() {
  status=0
  "$PROGRAM" "$@" 2> err || status=$?
  echo "$status" > code
}

# Checks that the last run exited with $1, and wrote one line that has the words $2.
expect_failure() {
  if [ "$(cat code)" -ne "$1" ] || [ "$(wc -l < err)" -ne 1 ] || ! grep -q "^roster: $2: " err; then
    echo "expected $1 and '$2', but got $(cat code) and '$(cat err)'" >&2
    exit 1
  fi
}

printf 'farm,acres,fill,drain\nA,1,0,0\n' > one.csv

# Standard output is closed, or on a full disk.
run one.csv >&-
expect_failure 1 'cannot write'
if [ -c /dev/full ]; then
  run one.csv > /dev/full
  expect_failure 1 'cannot write'
fi

# Nobody is left to read the pipe. The input only comes once the reader has closed its end.
mkfifo input
run < input | { exec <&-; cat one.csv > input; }
expect_failure 1 'cannot write'

# There's room for only the first part of the roster.
{ echo farm,acres,fill,drain; seq -f 'F%g,1,0,0' 1000; } > many.csv
(trap '' XFSZ; ulimit -f 2; run many.csv > out)
test -s out
expect_failure 1 'cannot write'

# Standard input is closed or is a folder, or FILE is a link to itself.
run <&- > out
expect_failure 3 'cannot read'
run < . >> out
expect_failure 3 'cannot read'
ln -s loop loop
run loop >> out
expect_failure 3 'cannot read'
test ! -s out

# A FILE that's a pipe is read to its end, though each write changes its modification time.
{ head -n 1 one.csv; sleep 1; tail -n 1 one.csv; } > input &
"$PROGRAM" input > out
wait
printf 'farm,start,end,share,turn\nA,Mon 06:00,Mon 06:00,10080,10080\n' | diff - out

# A FILE that's a device is read too.
run /dev/null
test "$(cat code) $(cat err)" = '4 roster: no farms'
