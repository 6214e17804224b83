#!/bin/sh
# Changes a real file while the built program, $PROGRAM, is partway through it.
set -eu

if [ ! -r /proc/self/io ]; then
  echo "there's no /proc/self/io to say how far the program has read" > "$SKIP_FILE"
  exit 0
fi

# Each has a frame of a second, which the start of the first and the end of the second both lack.
(yes 5.25 | head -n 215999; echo 1000) > first.txt
(echo 5.25; echo 1000; yes 5.25 | head -n 215998) > next.txt
options='--search --max-freeze 50'

named() { exec "$PROGRAM" $options take.txt; }
redirected() { exec "$PROGRAM" $options < take.txt; }

bytes_read() { sed -n 's/^rchar: //p' "/proc/$pid/io"; }

# Starts the program by the function $1, and pauses it while the command $2 runs.
run_during() {
  case_name="$1, $2"
  cp first.txt take.txt
  "$1" > out 2> err &
  pid=$!
  while [ "$(bytes_read)" -lt 50000 ]; do sleep 0.01; done
  kill -STOP "$pid"
  sh -c "$2"
  kill -CONT "$pid"
  code=0
  wait "$pid" || code=$?
}

wrong() { echo "$case_name: exited with $code"; cat out err; exit 1; }

expect_refusal() {
  [ "$code" = 2 ] && [ ! -s out ] || wrong
  [ "$(cat err)" = 'framequeue: the recording changed while it was read' ] || wrong
}

for way in named redirected; do
  for change in 'cp next.txt take.txt' ': > take.txt' 'echo 400 >> take.txt'; do
    run_during "$way" "$change"
    expect_refusal
  done
done
