# Notes

## Rules that must always hold
They're about the real tree, excluded files included.

1. Each copied file is an exact prefix of its source, and ends at a whole record. With `--rotated`,
   the source is the log's files joined, deleted ones included.
2. No copied record refers to a record that isn't in the copy.
3. The cut is the latest consistent one within the lengths that were noted.
4. A record that has been copied is never taken back.
5. A kill, a power cut or a full disk leaves the whole earlier cut or the whole new one.
6. The record that's blamed for holding a log back really is missing.
7. The source is never changed.
8. If `extend` exits with 0, no copied log has a link, pipe or device in its way, unless that's
   itself excluded.
9. If `extend` exits with 0, every missing record that a held record refers to may still arrive.
10. The order of the references in a record never changes the exit code.
11. No record of a rotated log is repeated or out of order. None is passed over while its file is
    there uncompressed, even if that's excluded, unless it's a part that ends below the copy's first
    record. If its file has gone, that takes `--allow-gaps`, or it went before any record of its log
    was seen. That's so even if logs rotate during a run, so long as writers finish with one file
    before they write to the next.
12. Rotating between runs, with no gap or damage, changes nothing: the copy, standard output and
    exit code are as if the logs had never been rotated.
13. A run copies nothing from a file that it excludes, even to mend a damaged copy.
14. Patterns that match nothing, in the tree or in the copy, change neither the copy, the output nor
    the exit code.
15. A log that's found rewritten meets no new reference until it's put back. Excluding the file
    that showed the rewrite doesn't put it back. A part that ends below the copy's first record
    doesn't show a rewrite. A log that a rotation stopped before the copy had `--rotated` wasn't
    rewritten.
16. A log that has only gained records, even in place of its padding, is never called rewritten, and
    never makes a run fail.

## Other rules
- A record is a line that begins with its number, and each word `ack=LOG:NUMBER` is a reference.
- A last line with no newline isn't a record yet, and gets no warning.
- A line has no longest size. One that doesn't begin with a digit takes next to no memory.
- A line with no number, a number that doesn't rise or a malformed `ack=` word stops its log there
  until the source is mended, since nobody can tell what it refers to.
- Records that refer to each other, or forward, are fine. They're copied once all of them are there.
- A reference to a log that doesn't exist just waits. That's so even if the name is a folder's, or
  is below a log's, where a log couldn't be copied if it came.
- Waiting won't bring a skipped number, or a record that's kept out by a log that's removed,
  damaged, rewritten, excluded or can't be copied. A reference to one needs attention, in whichever
  held record it is. If it's the one blamed, the held log is "stuck". Otherwise the log gets one
  "will be stuck" line, for its first such reference.
- A log that can't be read stays as it was copied, and holds back only what refers to it.
- So does one that shrinks between the noting of its length and its tracing. It needs attention.
- A log that's removed, cut short or rewritten keeps its copy, which may be all that's left of it,
  though that's no longer a prefix of its source. It's reported, and the other logs go on.
- A quick run rereads all that was copied from a file before it calls its log rewritten.
- No new reference to a rewritten log is met, since its numbers may now mean other records. That
  lasts until the log is put back. So without `--rotated`, a log must keep its name.
- A removed log gets a warning, and needs attention only if every log is gone.
- A log isn't copied if it needs a folder where the copy has a file, or the other way around.
- If the destination can't tell two logs' names apart, as when it ignores case, `extend` fails.
- Links, pipes and devices are skipped with a warning. Empty folders, modes and times aren't copied,
  and the copy is private to the user who makes it.
- A copied log needs attention on every run while a link, pipe or device is at its path, or at a
  folder above it. Its copy stays, and a reference past the copy's end gets the reason "that log
  can't be copied". If the file comes back, copying goes on. If the link is just deleted, it's a
  removed log.
- A log that's held at its first record is copied as an empty file.
- A log and its folders are synced before its records are shown, so that a power cut can't leave the
  copy ahead of it.
- If a log's new records change between their tracing and their copying, the run fails. What follows
  them may change, as when a writer overwrites the zeros that pad a preallocated log. A record that
  replaces padding during a run is copied by that run or the next.
- The destination has to be new, empty or a copy, and apart from the source. Anything that's put
  inside its trees is removed. Runs on one destination take turns, and `verify` and a dry run
  wait for them.
- A copy that has lost its link `current`, or has a damaged manifest, is refused and left as it is.
  The other tree's manifest is one cut older, so using it could take records back.
- A damaged file is mended from the other tree or from the source. If they can't mend it, `extend`
  fails and removes no record. It also fails if it isn't allowed to write part of its copy.

## Rules for `--exclude`
- An excluded folder isn't read. A pattern may begin with a dash.
- A copied log that matches gets no warning, whether or not its file is still there. If its copy is
  damaged and the other tree can't mend it, `extend` fails.
- The reason "that log is excluded" is given for a log that matches and is in the tree or the copy,
  and for any name below an excluded folder or link. A name that matches, but has no file, just
  waits.
- It's also given for a record in an excluded part, unless that begins no later than LOG's own file.
  A quick run looks only at such a part's first line and its last 4 KB.
- Excluding a copied log doesn't quiet a link, pipe or device in its way. That has to be excluded.
- An excluded file doesn't count as a log that's left when all the others are gone.
- An excluded file's records are all its whole lines that begin with a number, even after damage.
  One that can't be read may have any record, so its log neither begins nor jumps. A reference past
  such a stop gets the reason "that log has a gap before it".
- If only a rotated log's own file is excluded, and the log is in the copy, its parts go on being
  copied and reported on as that log.
- If that log isn't in the copy, even an empty part needs attention, though a compressed one is
  ignored. A part that was copied as a log goes on as one, with any parts of its own.

## Rules for a copy that has been given `--rotated`
- The copy remembers `--rotated`, though not from a dry run. `--allow-gaps` is for one run, and does
  nothing in any other copy.
- A part is a file named LOG plus endings, each a `.` or `-` and digits, where LOG is a file in the
  tree or a log in the copy. The shortest LOG wins. A compressed part is ignored silently.
- A log is its parts, in the order of their first records, and then LOG. A file with no whole line
  adds nothing, but it does keep its log from counting as removed.
- A reference to a part's name needs attention ("that log can't be copied"), unless that record was
  copied when the part was taken for a log, and that log was never rewritten but by a rotation.
  That's so for a compressed part too, and whether or not the file is there. A reference to a
  folder's name waits.
- A part that was copied as a log of its own stays as it is, with no warning.
- A file that's been copied whole may be deleted, emptied or compressed. Parts that end before the
  copy's first record are ignored, so a log that has only those counts as removed.
- A part reaches the copy if any of its whole lines has a number as high as the copy's first, even
  after a damaged line.
- A log is rewritten if a file's copied records are edited, if a file grows after the next one was
  copied from, or if a new LOG reuses copied numbers. Deleting the files doesn't end that: the one
  with the copy's last record has to be there, as it was copied.
- A log that a rotation stopped before the copy had `--rotated` doesn't need that file. It does once
  a plain run has seen LOG begin at or below the copy's last number, or a `--rotated` one has called
  it rewritten.
- Each file must begin with the very next number, or the log stops before it and needs attention.
  So does a reference past the stop ("that log has a gap before it"). If the part comes back,
  copying goes on. A jump that `--allow-gaps` has let into the copy isn't reported again.
- While a log has no record in the copy, the copy remembers the lowest first record that a run has
  traced in it, even a run from before `--rotated`. Beginning at a later number is a gap. Nothing is
  remembered from a dry run, a run that fails, or one that can't use one of the log's files.
- A part that comes back after `--allow-gaps` has copied past it makes its log rewritten until it's
  moved away, unless it's from before the copy's first record.
- A part that ends in an unfinished line is damaged there, once a later file has a whole line. So is
  a file whose first number doesn't rise. The message names the file, and counts bytes within it.
- While a part with something new begins later than LOG's first record, even if LOG is excluded,
  nothing is added to the log and it needs attention. A reference past its copy gets the reason
  "that log can't be copied". If the log is rewritten as well, that's what is reported.
- If LOG's first line has no number, it's damaged there, unless the second line reuses a copied
  number. Then the log is rewritten.
- If a part can't be read or doesn't begin with a record, its log stays as it was copied and needs
  attention. So does a log that rotates while a run is reading it, unless the run fails. A reference
  past its copy gets the reason "that log can't be copied".
- A link, pipe or device is never a part. One in LOG's place stops the log, whatever parts it has.
