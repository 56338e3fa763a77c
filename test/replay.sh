#!/bin/sh
# Replays a burst and then a million jobs, and checks the list against the report.
set -e

# A burst at a round time, after a quiet minute, finds tokens.
awk 'BEGIN { for (i = 0; i < 180; i++) printf "job 60s %d 100ms\n", i / 5 + 1 }' > burst.txt
"$PROGRAM" --replay burst.txt --jobs tokens > list
test "$(grep -c ,token, list)" = 180

# The jobs are out of order, since each line's time is a large step on from the last, modulo 240s.
awk 'BEGIN {
  for (i = 0; i < 1000000; i++)
    printf "job %.6fs %d %dms\n", i * 7919 % 1000000 * 0.00024, i * i % 36 + 1, i * 31 % 199
  for (i = 1; i <= 20; i++) printf "crash %ds worker %d 2s\n", i * 11, i
  print "crash 100s dispatcher 2 2s"
}' > big.txt

"$PROGRAM" --replay big.txt > report
cat report
"$PROGRAM" --replay big.txt --jobs trading > list

# Prints trading's figure in a row. A wait comes out in microseconds.
figure() { sed -n "s/^  $1  .* //p" report | tr -d ',.ms' | awk '{ print $1 + 0 }'; }

for row in mean longest accepted waiting running finished "in doubt" \
  "lost in a crash or on the way" "turned away by a crashed dispatcher"; do
  figure "$row"
done > expected

awk -F, '
  NR == 1 { next }
  seen[$1]++ || $1 < 1 || $1 > 1000000 || $3 < arrival { wrong = 1 }
  { arrival = $3; fate[$8]++; counted[$9]++ }
  $5 != "" { started++; total += $5; if ($5 > longest) longest = $5 }
  END {
    printf "%d\n%d\n%d\n", total / started, longest, NR - 1 - counted[""]
    printf "%d\n%d\n", counted["waiting"], counted["running"]
    printf "%d\n%d\n", counted["finished"], counted["in doubt"]
    printf "%d\n%d\n", fate["lost"], fate["turned away"]
    exit wrong || NR != 1000001 || fate["waiting"] + fate["running"] > 0
  }' list > listed
diff expected listed

# A list that can't be written is an error.
code=0
"$PROGRAM" --replay burst.txt --jobs random > /dev/full || code=$?
test "$code" = 1
