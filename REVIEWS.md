# Reviews

## 2027-01-09, at d9a5938
Four bugs were found, none of them in how the cut is chosen.

These went well: 47,000 random runs with rotations, lost parts and `--exclude`, each compared with a
dry run and with a tree that lacks the excluded files; two runners killed at random beside a rotating
writer; 9,800 runs beside changing scratch files; odd names, patterns and numbers; links, pipes and
hard links in the source and the copy; a copy inside its source, and a copy of a copy; 50,000 logs,
20,000 parts, and 20 million skipped numbers. Power cuts and permissions weren't tried.

### Bugs, worst first
Each starts from an empty folder `live` and no `copy`.

**1. A part that's newer than the log's own file is copied past records that are still there.** Say
that a writer changes over to dated names, and leaves its old file.

    printf '1 x\n2 x\n3 x\n' > live/a;  logcut extend --rotated live copy
    printf '4 x\n5 x\n' >> live/a;      printf '6 y\n7 y\n' > live/a-2027-01-09
    logcut extend live copy
    logcut extend --allow-gaps live copy

- *Right:* the log is its parts and then `a`, which no longer begins with the copy. So the copy stays
  as it is, and the log needs attention (rule 1). No record is passed over while its file is there
  (rule 11).
- *Seen:* the second run says "a part may be missing between records 3 and 6", though none is. The
  third exits with 1, but has copied 6 and 7, so the copy is 1, 2, 3, 6, 7, and can never have 4
  and 5. From then on `a` is rewritten, even once the part has been moved away.
- It needs no `--allow-gaps` if the numbers meet. With `4 other` in live/a-2 in place of the dated
  part, and `1 ack=a:4` in live/b, the second run copies `4 other` as a:4, and b:1 with it.

**2. A log that's been found rewritten is forgiven, with exit 0, once the evidence has gone.** It
happens if the run that finds it is the copy's first with `--rotated`.

    echo '1 old' > live/a;  logcut extend live copy
    echo '1 new' > live/a;  echo '1 ack=a:1' > live/b
    logcut extend --rotated live copy   # exits with 1: a is rewritten, and b is stuck
    echo '2 new' > live/a               # a has rotated, and its part has been deleted
    logcut extend live copy

- *Right:* exit 1, with nothing copied. NOTES.md says that deleting the files doesn't end it, except
  for a log that was stopped before the copy had `--rotated`, and this one wasn't. That's also what
  happens if the first run is given `--rotated`.
- *Seen:* exit 0 and no warning. The copy of `a` is `1 old`, `2 new`, and b:1 is copied, so it now
  acknowledges `1 old` where it meant `1 new`.

**3. After a damaged copy has been mended, quick runs call a sound log rewritten.**

    echo '1 aaa' > live/a;  logcut extend live copy;  logcut extend live copy
    sed -i s/aaa/aXa/ copy/.logcut-a/logs/a   # damage in the tree that's out of sight
    echo '2 b' >> live/a;   logcut extend --quick live copy
    logcut extend live copy;  logcut verify copy   # mended: whole and consistent
    logcut extend --quick live copy

- *Right:* exit 0. The source has only grown, and the copy is equal to it.
- *Seen:* exit 1, "a: no longer begins with what was copied", and the same at every other quick run
  while `a` is idle. More full runs don't end it.
- With `--rotated`, it stops the log. Before the last run, rename `a` to a.1 and put `3 c` in a new
  `a`. After it, compress a.1, which was copied whole. Every run, even a full one, now calls `a`
  rewritten and copies none of it.

**4. An excluded folder or file that can't be looked at still stops the run.** A scratch folder that's
a dead network mount is one. No mount could be made here, so the error was injected.

    echo '1 x' > live/a;  mkdir live/scratch
    strace -f -o /dev/null -P scratch -e inject=newfstatat:error=ESTALE \
      logcut extend --dry-run --exclude scratch live copy

- *Right:* exit 0, with `a` to be copied, since "the run goes on as if it weren't in the tree".
- *Seen:* exit 2, "live: the system reported an error", which doesn't name `scratch`. EACCES and
  ENOTCONN fail it too. Further down, an error on an excluded n/x.pid gives exit 1, and leaves out
  the sound log n/b.

### For the owner to decide
README.md or NOTES.md allows each of these. Each was seen, and could hurt.

Records that are left out or mismatched, with exit 0 and no warning:
- A part from before the copy's first record is ignored, even if none of it was ever copied. That
  takes in a separate log (relay-2 with 1 and 2, beside relay from 100), a part that the first run
  excluded, and a log that restarts at lower numbers, while its own file is empty.
- It also takes in a held first record. If a:1 is held, `a` rotates, and a plain run copies a:2, then
  `--rotated` never copies a:1, though a.1 is there. That goes against the words of rule 11.
- If the part with a held a:1 is lost, nothing needs attention until `a` gets another record. A
  reference to a:1 is said to wait because "it wasn't written in full".
- If a junk part keeps `a` from being copied, and a sound part is deleted along with it, the next run
  begins after the lost records.
- `--exclude 'a*'` holds back every log that refers to a.log, as "there's no such log". So does a
  reference to a folder's name.
- A new reference to a rewritten record is met by the old one, if the log is excluded, or if the run
  is quick and the edit is before the last 4 KB.
- `(ack=z:1)`, `"ack=z:1"` and `x,ack=z:1` aren't references, so they're copied without z:1.
- `--allow-gaps` for one log copies past every other log's gap too, and doesn't say which it passed.

Copying that stops, and is hard or impossible to start again:
- After one run, delete the copy of x.pid, as someone might who has begun to exclude it. Every run
  with `--exclude '*.pid'` then fails with 2, and no log is copied. So does every run without it,
  once the pid has changed. There's no way to drop a file from a copy.
- In a `--rotated` copy, one run that sees a stray file `relay` makes relay-1 and relay-2 its parts
  for good. Neither `--exclude relay` nor deleting it helps, and relay-2 is never copied again.
- A manifest that's cut short has the whole copy refused, though its logs are sound.
- Ordinary text such as `1 tcp seq=1 ack=77` stops its log until the source is edited. So does a
  rotated part that's padded with zeros.

Other things:
- If every log in a folder vanishes, as when its disk isn't mounted, runs warn but exit with 0.
- Logs that are numbered by the time cost memory for every record ever copied. With 20 million
  (280 MB), a quick run with nothing new took 1.8 GB and 2 s.

## 2027-01-09, a second review, at 4faf0b7
Four more bugs were found. The code is as it was at the first review, so its four are still open.

These went well: 5,100 runs of the built program, with an error or a kill at each of its file calls
in turn; real permission errors in the source, the copy and the folders above them; default ACLs;
empty, dangling and `..` paths; 255-byte names, and folders 1,200 deep; closed and full output; a
4.6 GB log; and chains of 2 million references. About 80,000 random runs with edits and restarted
numbers took no record back and left a copy that `verify` passed. In 48,000 with damage to either
tree, every full run mended it, and the only false alarms were in quick runs, as in bug 3 above. The
order of the syncs was read from a trace, but no power cut was tried.

### Bugs, worst first
Each starts from an empty folder `live` and no `copy`.

**5. A rewritten log is forgiven, with exit 0, when it next rotates.** It happens if the writer starts
its numbers again below the copy's first record, while the first file that was copied is still there.

    printf '5 old\n6 old\n' > live/a;  logcut extend --rotated live copy
    mv live/a live/a.1;  seq -f '%g new' 1 9 > live/a;  echo '1 ack=a:6' > live/b
    logcut extend live copy   # exits with 1: a is rewritten, and b is stuck
    mv live/a.1 live/a.2;  mv live/a live/a.1;  : > live/a
    logcut extend live copy

- *Right:* exit 1, with nothing copied, since nothing has been put back. Nor is a.1 a part from before
  the copy: it has other records 5 and 6, and then 7 to 9. The run does exit with 1 if the new numbers
  begin at 5.
- *Seen:* exit 0 and no warning. b:1 is copied, so it now acknowledges `6 old` where it meant `6 new`.
  Unlike in bug 2, every run is a `--rotated` one, and no file is deleted.
- Then put `10 new` in `a`. The run says "a part may be missing between records 6 and 10", and
  `--allow-gaps` copies past 7 to 9 with exit 0, though their file is there (rule 11).

**6. One preallocated log that's being written stops every log.** README.md allows for a log that's
padded with zeros, and the ticket at 7a56cdd asked that one not stop the others.

    echo '1 y' > live/b;  truncate -s 64M live/a
    for i in $(seq 1000); do echo "$i x"; sleep 0.01; done 1<> live/a &
    logcut extend live copy

- *Right:* exit 0, with `b` copied, and `a` as far as it was traced. NOTES.md lets a run fail if a
  log's new records change, but none does. Later ones just take the place of the padding.
- *Seen:* exit 2, "live/a: it has changed since it was read", and nothing is copied from any log. That
  was so in 59 of 60 runs, with or without `--quick` or `--rotated`. With 2 GB of padding and ten
  records a second, it was 11 of 20. Beside a writer that appends, none of 20 failed.

**7. Mending a rotated log from its source takes minutes if many of its parts are empty.** This is
two years of hourly rotation, for a log that's idle half the time:

    for i in $(seq 8760); do echo "$i x" > live/a.$((2*i));  : > live/a.$((2*i+1)); done
    : > live/a;  logcut extend --rotated live copy
    rm copy/current/logs/a;  logcut extend live copy

- *Right:* a second or two. The log has 60 KB, and its first copy took 1.4 s. Without the empty parts,
  mending it takes 0.4 s.
- *Seen:* it's mended, but in 185 s, with the copy locked. With 3,000 parts of each kind it took 21 s.

**8. A pattern that matches nothing can change the warnings.** This one is small, and the exit code
stays 1. It needs a user whom permissions bind.

    mkdir live/n;  chmod 0 live/n;  echo '1 ack=n/x:1' > live/b
    logcut extend --dry-run live copy
    logcut extend --dry-run --exclude x live copy

- *Right:* the same output twice, since nothing in the tree or the copy is named `x` (rule 14).
- *Seen:* only the first run says "n/x: access is denied".

### For the owner to decide
README.md or NOTES.md allows each of these, or doesn't rule it out. Each was seen, and could hurt.

- A writer that starts its numbers again in the same file makes its log damaged, not rewritten. So a
  new `ack=a:2` is copied for good, and is met by the old a:2. The same goes for a new file that
  reuses numbers, if it's rotated before a run sees it. Both runs exit with 1.
- Held records drop out of the report if their part is compressed. Say that a:2 and a:3 are held,
  `a` rotates, and a.1 is compressed. Runs then exit with 0 and never mention them while `a` stays
  empty, as a retired log does.
- A first copy may never finish if some log always rotates during it, since a failed run keeps
  nothing. With 1.8 GB, and one of 200 small logs rotating each second, 12 of 12 runs failed with 2.
- A quick run that finds damage mends it without a word, and the next quick run puts the damaged
  file back on show, with exit 0. No run that mends a copy says so, which would hide a failing disk.
- `verify` passes when a file in the hidden tree has been emptied, though that's the only spare of a
  removed log. And a dry run exits with 0 on a copy that's too damaged for a real run, which gives
  2.
- One empty file such as `.keep` counts as a log that's left, so a run exits with 0 when all the
  real logs are gone.
- After about 10 s behind a reader's shared lock, such as README.md's `tar`, a run prints the
  runtime's advice to "end the run that has it". It has no time limit, so a hung reader stops all
  copying and no run exits to say so.
