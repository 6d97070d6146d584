#!/bin/sh
# Tries a chain of a million references, a record of 100 MB, and more logs than may be open at once.
set -eu

mkdir -p chain
awk 'BEGIN { for (n = 1; n <= 500000; n++) print n, "ack=b:" n }' > chain/a
awk 'BEGIN { for (n = 1; n <= 500000; n++) print n, "ack=a:" n + 1 }' > chain/b
"$PROGRAM" extend chain chain-copy > out
grep -q '^copied 0 records' out
grep -q '^missing a:500001, which b:500000 acknowledges' out
echo 500001 >> chain/a
"$PROGRAM" extend chain chain-copy > out
diff -r chain chain-copy/current/logs

# Of a million held references, only the last is to a record that can't arrive.
awk 'BEGIN { for (n = 1; n < 1000000; n++) print n, "ack=a:" 500001 + n }' > chain/c
echo '1000000 ack=a:0' >> chain/c
code=0
"$PROGRAM" extend chain chain-copy > out 2> err || code=$?
[ "$code" = 1 ]
echo 'logcut: c:1000000 will be stuck without a:0 (that log skips that number)' | diff - err

mkdir long
{ printf '1 '; head -c 100000000 /dev/zero; echo ' ack=a:1'; } > long/a
"$PROGRAM" extend long long-copy > out
cmp long/a long-copy/current/logs/a

mkdir many
awk 'BEGIN { for (n = 1; n <= 5000; n++) { f = "many/" n; print 1, "ack=" n % 5000 + 1 ":1" > f; close(f) } }'
(ulimit -n 64; "$PROGRAM" extend many many-copy > out)
diff -r many many-copy/current/logs
