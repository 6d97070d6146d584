#!/bin/sh
# Tries the built program on what a real tree may have in it.
set -eu

mkdir live
echo '1 secret' > outside
ln -s ../outside live/link
mkfifo live/pipe
odd=$(printf 'caf\351 \033.log')
echo '1 open' > "live/$odd"
echo '1 ack=caf%E9%20%1B.log:1' > live/reply

"$PROGRAM" extend live copy > out 2> err
diff - out <<END
copied 2 records (32 bytes)
  caf%E9%20%1B.log: 1 record, through 1
  reply: 1 record, through 1
END
diff - err <<END
logcut: link: skipped, as it isn't a regular file
logcut: pipe: skipped, as it isn't a regular file
END
cmp "live/$odd" "copy/current/logs/$odd"
[ ! -e copy/current/logs/link ]
[ "$(stat -c %a copy/current/logs/reply)" = 600 ]

# Any of them may be excluded, even by a pattern that isn't UTF-8.
"$PROGRAM" extend --exclude link --exclude 'p*' --exclude "$(printf '*\351*')" --exclude reply \
  live empty-copy > out 2> err
echo 'copied 0 records (0 bytes)' | diff - out
[ ! -s err ]
[ -z "$(ls empty-copy/current/logs)" ]

# A run waits for a reader that holds the lock.
echo 2 >> live/reply
code=0
flock --shared copy timeout 0.5 "$PROGRAM" extend live copy || code=$?
[ "$code" = 124 ]
[ "$(wc -l < copy/current/logs/reply)" = 1 ]

# Readers wait for a run that holds the lock, but not for each other.
for reader in 'verify copy' 'extend --dry-run live copy'; do
  code=0
  flock copy timeout 0.5 "$PROGRAM" $reader || code=$?
  [ "$code" = 124 ]
  flock --shared copy timeout 60 "$PROGRAM" $reader > out 2> err
done
