#!/bin/sh
# Checks when the scans of the built program, $PROGRAM, reach a pipe or a file.
set -eu

# The first two scans ask nobody, so they finish at once. The third can't finish with every message
# lost, so the run goes on until it's stopped.
printf 'scan\tb\ta\nscan\tb\ta\nscan\n' > work.tsv
printf '0 rows\n0 rows\n' > expected
start_endless_run() {
  timeout 20 "$PROGRAM" --replay work.tsv --loss 100 --patience 100000h > "$1" &
  run=$!
}

# This fails if the run has already ended.
interrupt_run() {
  kill -INT "$run"
  wait "$run" || true
}

mkfifo pipe
start_endless_run pipe
head -n 2 pipe > out
cmp expected out || { echo "finished scans didn't reach a pipe"; exit 1; }
interrupt_run

: > out
start_endless_run out
for _ in $(seq 100); do
  cmp -s expected out || sleep 0.1
done
interrupt_run
cmp expected out || { echo "Ctrl-C lost finished scans"; exit 1; }

# Printing each scan by itself mustn't make many small ones slow.
awk 'BEGIN { print "put\tann\t1"; for (at = 0; at < 300000; at++) print "scan\ta\tb" }' > work.tsv
start=$(date +%s)
"$PROGRAM" --replay work.tsv --quiet | cat > out
seconds=$(($(date +%s) - start))
awk 'BEGIN { for (at = 0; at < 300000; at++) print "ann\t1\n1 row" }' | cmp - out
[ "$seconds" -lt 15 ] || { echo "300,000 scans took $seconds seconds"; exit 1; }
