#!/bin/sh
# Runs the built program, $PROGRAM, on large inputs and real streams, which the other tests lack.
set -eu

expect_line() {
  tr -s ' ' < out | grep -qxF -- "$1" || { echo "expected '$1' in:"; cat out; exit 1; }
}

# Runs the program with the arguments after $1, and fails unless its exit code is $1.
expect_exit() {
  expected=$1
  shift
  code=0
  "$PROGRAM" "$@" || code=$?
  test "$code" = "$expected"
}

# Ten million frames, through a pipe. Each thousandth one takes one and a half refreshes.
awk 'BEGIN { for (i = 0; i < 10000000; i++) print (i % 1000 == 500 ? 15 : 2) }' |
  "$PROGRAM" --hz 100 --limit 0 > out
expect_line 'Recording: 10,000,000 frames, drawn in 2.01 ms on average'
expect_line 'double buffer 10.01 ms 20.00 ms 20.00 ms 0.02 ms 10000 (0.10%) missed'
expect_line 'queue 9999999 0 1 3 23.7 MiB'
expect_line 'Recommended: queue'

# Every fifth frame ends exactly on a refresh, and still does after an hour.
awk 'BEGIN { for (i = 0; i < 720000; i++) print 5 }' | "$PROGRAM" --hz 120 > out
expect_line 'mailbox 6.67 ms 8.33 ms 8.33 ms 2.22 ms 0 (0.00%) met'

# A search of an hour's frames, through a pipe. Only the longest history remembers each hitch.
awk 'BEGIN { for (i = 0; i < 216000; i++) print (i % 50 == 0 ? 12 : 3) }' |
  "$PROGRAM" --search --limit 0 --max-judder 0.1 > out
expect_line 'double buffer, late start 12.00 ms 16.67 ms 16.67 ms 0.00 ms 0 (0.00%) met'
expect_line 'Settings: --history 100 --margin 0'

# The longest replay that's allowed, with every option at its largest.
largest='--hz 10000 --queue 16 --history 1000000 --margin 1000 --limit 100
  --width 1000000 --height 1000000 --pixel-bytes 1024'
awk 'BEGIN { for (i = 0; i < 876001; i++) print 3600000 }' > hours
"$PROGRAM" $largest hours > out
expect_line 'queue 876001 0 0 16 15625000000.0 MiB'
expect_line 'Recommended: double buffer'

# The most memory that can be given is too little for that viewport.
expect_exit 2 $largest --max-memory 1000000 hours > out 2>&1
expect_line 'framequeue: --max-memory is too small: two buffers take 1953125000.0 MiB'

# One more frame is refused.
echo 1 >> hours
expect_exit 2 $largest hours > out 2>&1
expect_line 'framequeue: the replay would last over 100 years'

# A warning that can't be written changes neither the report nor the exit code.
echo 4 | "$PROGRAM" > whole
printf 4 | "$PROGRAM" > out 2> /dev/full
cmp out whole
printf 4 | "$PROGRAM" > out 2>&-
cmp out whole

# Help that's written to a full disk is lost, as a report would be.
expect_exit 3 --help > /dev/full 2> out
expect_line 'framequeue: the help was lost: "standard output": the disk is full'
