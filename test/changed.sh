#!/bin/sh
# Changes a real file while the built program, $PROGRAM, is partway through it.
set -eu

if [ ! -r /proc/self/io ]; then
  echo "there's no /proc/self/io to say how far the program has read" > "$SKIP_FILE"
  exit 0
fi

# Each has a frame of a second, which the start of the first and the end of the second both lack.
(yes 5.25 | head -n 215999; echo 1000) > first.txt
(echo 5.25; echo 1000; yes 5.25 | head -n 215998) > next.txt
options='--search --max-freeze 50'

named() { exec "$PROGRAM" $options take.txt; }
redirected() { exec "$PROGRAM" $options < take.txt; }
writable() { exec "$PROGRAM" $options <> take.txt; }
partly_read() { { read -r _; exec "$PROGRAM" $options; } < take.txt; }

bytes_read() { sed -n 's/^rchar: //p' "/proc/$pid/io"; }

# Starts the program by the function $1, and pauses it while the command $2 runs.
run_during() {
  case_name="$1, $2"
  cp first.txt take.txt
  "$1" > out 2> err &
  pid=$!
  while [ "$(bytes_read)" -lt 50000 ]; do sleep 0.01; done
  kill -STOP "$pid"
  sh -c "$2"
  kill -CONT "$pid"
  code=0
  wait "$pid" || code=$?
}

wrong() { echo "$case_name: exited with $code"; cat out err; exit 1; }

expect_refusal() {
  [ "$code" = 2 ] && [ ! -s out ] || wrong
  [ "$(cat err)" = 'framequeue: the recording changed while it was read' ] || wrong
}

# The report has to be the one that the program gives when nothing is done to the file.
expect_whole_report() {
  [ "$code" = 1 ] && [ ! -s err ] && cmp -s out whole || wrong
}

for way in named redirected writable partly_read; do
  for change in 'cp next.txt take.txt' ': > take.txt' 'echo 400 >> take.txt'; do
    run_during "$way" "$change"
    expect_refusal
  done

  # None of these changes the bytes that are being read.
  run_during "$way" 'chmod 600 take.txt; ln -f take.txt link; cp next.txt new; mv new take.txt'
  if [ "$way" = partly_read ]; then from_line=2; else from_line=1; fi
  tail -n "+$from_line" first.txt | "$PROGRAM" $options > whole || [ $? = 1 ]
  expect_whole_report
done

# A named pipe's time changes with each write, but it's read to its end.
mkfifo pipe
(echo 4; sleep 0.1; echo 5) > pipe &
"$PROGRAM" pipe | grep -q '^Recording: 2 frames'
(echo 4; sleep 0.1; echo 5) > pipe &
"$PROGRAM" < pipe | grep -q '^Recording: 2 frames'
