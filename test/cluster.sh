#!/bin/sh
# Runs the built program at a real size, and checks its report as a reader would.
set -e

readme=$(dirname "$0")/../README.md

# Prints the row's three figures, without units or commas.
row() { sed -n "s/^  $1  *//p" report | tr -d ',ms%'; }

check_jobs_add_up() {
  for name in accepted waiting running finished "in doubt"; do row "$name"; done | awk '
    { for (i = 1; i <= 3; i++) left[i] += NR == 1 ? $i : -$i }
    END { exit !(NR == 5 && left[1] == 0 && left[2] == 0 && left[3] == 0) }'
}

check_drain_is_settled() {
  test "$({ row waiting; row running; } | tr -d ' \n')" = 000000
}

check_each_policy_improves() {
  row "$1" | awk '$1 > $2 && $2 > $3 { ok = 1 } END { exit !ok }'
}

check_readme_says() { tr '\n' ' ' < "$readme" | grep -F "$1" > /dev/null; }

simulate() {
  "$PROGRAM" "$@" > report
  cat report
  check_jobs_add_up
}

simulate
check_each_policy_improves "mean"
check_each_policy_improves "unused while jobs waited"

# With trading, fewer than one job in twenty queues while a worker is idle.
{ row accepted; row "queued while a worker was idle"; } |
  awk '{ jobs[NR] = $3 } END { exit !(NR == 2 && jobs[2] * 20 < jobs[1]) }'

# README.md shows this report.
sed -n '/^    500 workers/,/^      messages/s/^\(    \)\{0,1\}//p' "$readme" | diff - report

# README.md says how far a longer lease moves the mean waits of tokens and trading.
means() { row mean | awk '{ printf "%.0fms %.0fms", $2, $3 }'; }
set -- $(means)
simulate --lease 1s
set -- "$@" $(means)
check_readme_says "\`trading\`'s mean wait from $2 to $4, and \`tokens\`' from $1 to $3"

# Full shelves, and then one long queue.
simulate --workers 50000 --dispatchers 2 --duration 50ms
simulate --workers 1 --load 100000 --duration 5s

# README.md says how far --avoid cuts the losses of random and tokens.
losses() { awk '/^  lost in a crash/ { print $(NF - 2), $(NF - 1) }' report; }
simulate --downtime 30s
set -- $(losses)
simulate --downtime 30s --avoid 10s
set -- "$@" $(losses)
test "$3 $4" = "1,299 621"
check_readme_says "\`random\` loses from $1 to $3, and those that \`tokens\` loses from $2 to $4"

# Most of a large cluster comes to be avoided, and the drain still ends.
simulate --workers 20000 --dispatchers 1 --dispatcher-restarts 0 --duration 1s --job-loss 30 \
  --avoid 1h --drain
check_drain_is_settled

# A drain waits out a year's downtime.
timeout 60 "$PROGRAM" --downtime 1y --drain > report
check_jobs_add_up
check_drain_is_settled

# Runs the program with the other arguments, and checks that it exits with the first.
check_exit_code() {
  expected=$1
  shift
  code=0
  "$PROGRAM" "$@" || code=$?
  test "$code" = "$expected"
}

# A report or the help can't be written.
check_exit_code 1 --duration 1ms > /dev/full
check_exit_code 101 --help > /dev/full

# No machine has the memory for this scenario.
check_exit_code 102 --worker-restarts 10000000000000000 > report
test ! -s report
