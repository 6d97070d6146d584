# Notes

## Rules that must always hold
They're about the real tree, excluded files included. One of README.md's known faults breaks rule
14. LOG is a rotated log's own file, the one that has the log's name.

1. Each copied file is an exact prefix of its source, and ends at a whole record. With `--rotated`,
   the source is the log's files joined, deleted ones included.
2. No copied record refers to a record that isn't in the copy.
3. The cut is the latest consistent one within the lengths that were noted.
4. A record that has been copied is never taken back.
5. A kill, a power cut or a full disk leaves the whole earlier cut or the whole new one.
6. The record that's blamed for holding a log back really is missing.
7. The source is never changed.
8. If `extend` exits with 0, no copied log has a link, pipe or device in its way, unless that's
   itself excluded.
9. If `extend` exits with 0, every missing record that a held record refers to may still arrive.
10. The order of the references in a record never changes the exit code.
11. No record of a rotated log is repeated or out of order. None is passed over while its file is
    there uncompressed, even if that's excluded, unless it's a part that ends below the copy's first
    record. If its file has gone, that takes `--allow-gaps`, or it went before any record of its log
    was seen. That's so even if logs rotate during a run, so long as writers finish with one file
    before they write to the next.
12. Rotating between runs, with no gap or damage, changes nothing: the copy, standard output and
    exit code are as if the logs had never been rotated.
13. A run copies nothing from a file that it excludes, even to mend a damaged copy.
14. Patterns that match nothing, in the tree or in the copy, change neither the copy, the output nor
    the exit code.
15. A log that's found rewritten meets no new reference until it's put back. Excluding the file
    that showed the rewrite doesn't put it back. A part that ends below the copy's first record
    doesn't show a rewrite. A log that a rotation stopped before the copy had `--rotated` wasn't
    rewritten.
16. A log that has only gained records, even in place of its padding, is never called rewritten, and
    never makes a run fail.

## Records and references
- A last line with no newline isn't a record yet, and gets no warning.
- A line with no number, a number that doesn't rise or a malformed `ack=` word is damage. It stops
  its log there until the source is mended, since nobody can tell what it refers to.
- Records that refer to each other, or forward, are copied once all of them are there.
- A reference to a log that doesn't exist just waits. That's so even if the name is a folder's, is
  below a log's, or matches a pattern.
- Waiting won't bring a skipped number, or a record that's kept out by a log that's removed,
  damaged, rewritten, excluded, stopped at a gap or can't be copied. A reference to one needs
  attention, in whichever held record it is. If it's the one blamed, the held log is "stuck".
  Otherwise the log gets one "will be stuck" line, for its first such reference.
- A log that's held at its first record is copied as an empty file.

## Logs that can't be copied
- A log in trouble keeps its copy, though that may no longer be a prefix of its source, and holds
  back only what refers to it. A removed one gets a warning, and one that's cut short is rewritten.
- A log needs attention, and a reference past its copy gets the reason "that log can't be copied",
  in each of these cases:
  - It can't be read, or it shrinks or rotates while a run is reading it.
  - It needs a folder where the copy has a file, or the other way around.
  - One of its parts can't be read or doesn't begin with a record.
  - A part with something new begins later than LOG's first record, even if LOG is excluded. If the
    log is rewritten as well, that's what is reported.
- A link, pipe or device is skipped with a warning, and is never a part. One at a copied log's path,
  or at a folder above it, is such a case too, on every run and whatever parts the log has.
  Excluding the log doesn't quiet it. If the file comes back, copying goes on, and if the link is
  just deleted, the log is a removed one.

## Rewritten logs
- A quick run rereads all that was copied from a file before it calls its log rewritten.
- Without `--rotated`, a log must keep its name. With it, a log is rewritten if a file's copied
  records are edited, if a file grows after the next one was copied from, or if a new LOG reuses
  copied numbers, even in a second line after a first that has no number. It's also rewritten if a
  part begins below the copy's first record and any of its whole lines reaches that, even after a
  damaged one.
- Deleting the files doesn't put a log back: the one with the copy's last record has to be there, as
  it was copied. A log that a rotation stopped before the copy had `--rotated` doesn't need that
  file, unless a plain run has seen LOG begin at or below the copy's last number, or a `--rotated`
  one has called it rewritten.

## The copy
- Empty folders, modes and times aren't copied, and the copy is private to the user who makes it.
- The destination has to be new, empty or a copy, and apart from the source. Anything that's put
  inside its trees is removed. `verify` and a dry run wait for a run that's extending it.
- `extend` fails if the destination can't tell two logs' names apart, as when it ignores case, or if
  it isn't allowed to write part of its copy.
- It also fails if a log's new records change between their tracing and their copying. What follows
  them may change, and a record that replaces padding during a run is copied by that run or the
  next.
- A log and its folders are synced before its records are shown, so that a power cut can't leave the
  copy ahead of it.
- A copy that has lost its link `current`, or has a damaged manifest, is refused and left as it is.
  The other tree's manifest is one cut older, so using it could take records back.
- A damaged file is mended from the other tree or from the source. If they can't mend it, `extend`
  fails and removes no record.

## With `--exclude`
- An excluded folder isn't read. A pattern may begin with a dash.
- A copied log that matches gets no warning even if its file has gone. An excluded file doesn't
  count as a log that's left when all the others are gone.
- The reason "that log is excluded" is given for a log that matches and is in the tree or the copy,
  and for any name below an excluded folder or link. It's also given for a record in an excluded
  part, unless that begins no later than LOG. A quick run looks only at such a part's first line and
  its last 4 KB.
- An excluded file's records are all its whole lines that begin with a number, even after damage.
  One that can't be read may have any record, so its log neither begins, jumps nor is put back.
- If only LOG is excluded, and the log is in the copy, its parts go on being copied and reported on
  as that log. If it isn't in the copy, even an empty part needs attention, though a compressed one
  is ignored. A part that was copied as a log then goes on as one, with any parts of its own.

## With `--rotated`
- The copy doesn't remember `--rotated` from a dry run.
- If a name could be a part of several logs, the shortest wins. A part that was copied as a log of
  its own keeps that copy, and gets no warning.
- A file with no whole line adds nothing, but it does keep its log from counting as removed. Parts
  that are compressed, or that end before the copy's first record, don't.
- A reference to a part's name needs attention ("that log can't be copied"), even if the part is
  compressed or isn't there. It's met only if that record was copied when the part was taken for a
  log, and that log was never rewritten but by a rotation.
- A part that ends in an unfinished line is damaged there, once a later file has a whole line. A
  file whose first number doesn't rise is damaged at its start, as is a LOG whose first line has no
  number. The message names the file, and counts bytes within it.
- A log that stops at a gap, or before an excluded record, needs attention, and a reference past the
  stop gets the reason "that log has a gap before it". The first record that a log may not begin
  after is the lowest that any run has traced in it, even a run from before `--rotated`. A jump that
  `--allow-gaps` has let into the copy isn't reported again, and a copy without `--rotated` has no
  gaps to allow.
