#!/bin/sh
# Tries references whose cost could grow faster than their size. Each takes well under a second.
set -eu

# Prints a word half a million times.
repeat() { awk -v word="$1" 'BEGIN { for (n = 0; n < 500000; n++) printf "%s", word }'; }

try() {
  timeout 5 "$PROGRAM" extend --dry-run "$@" live copy > out 2> err
  grep -q "^missing .*: there's no such log" out
}

mkdir live
for word in a/ a: %2Fa %FF ack= 'b:1 ack='; do
  { printf '1 ack=a'; repeat "$word"; echo a:1; } > live/log
  try
  try --exclude '*a*a*a*a*b' --exclude 'a/*/b'
done

# A name may have any number of the endings that a part has.
{ printf '1 ack=a'; repeat .1; echo :1; } > live/log
try --rotated

# Many logs are held back, beside as many links.
python3 -c '
import os
for n in range(60000):
    with open(f"live/log{n}", "w") as log:
        log.write(f"1 ack=none{n}:1\n")
    os.symlink("log", f"live/link{n}")
'
try
try --rotated
try --rotated --exclude 'link*' --exclude '*1*2*3' --exclude 'log*/*'
[ ! -s err ]
