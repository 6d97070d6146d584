#!/bin/sh
# Tries references whose cost could grow faster than their size. Each takes well under a second.
set -eu

# Prints a word half a million times.
repeat() { awk -v word="$1" 'BEGIN { for (n = 0; n < 500000; n++) printf "%s", word }'; }

try() {
  timeout 5 "$PROGRAM" extend --dry-run live copy > out 2> err
  grep -q "^missing .*: there's no such log" out
}

mkdir live
{ printf '1 ack='; repeat a/; echo a:1; } > live/log
try
