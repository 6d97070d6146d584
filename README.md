# logcut

logcut copies a tree of logs while they're still being written. A record in one log may acknowledge
a record in another, so an ordinary copy can catch a reply and miss its request. logcut stops in
each log at a point where no copied record refers to one that was left out. Those points together
are a **cut**. Each run extends the earlier copy to the latest cut, and says which missing records
hold back the rest.

It's for Linux. Build it with `stet release -o out/logcut`, and put out/ on your PATH.

## Making a copy
A **record** is a whole line that begins with its number. Numbers rise within a log, and may skip.
Each word `ack=LOG:NUMBER` is a **reference**, where LOG is a path below the top of the tree, with
`%20` for a space and `%25` for a percent sign. Every regular file in the tree is a log, unless it's
excluded or is a part of a rotated one.

Try this in an empty folder. The second record of north.log is only half written at first.

    $ mkdir live
    $ printf '1 open breaker 4\n2 close brea' > live/north.log
    $ printf '7 ack=north.log:1 opened\n8 ack=north.log:2 closed\n' > live/east.log
    $ printf '1 ack=east.log:8 noted\n2 all quiet\n' > live/west.log
    $ logcut extend live copy
    copied 2 records (42 bytes)
      east.log: 1 record, through 7
      north.log: 1 record, through 1
    missing north.log:2, which east.log:8 acknowledges: it wasn't written in full when the lengths were noted
      east.log:8 waits for north.log:2 (1 record held back)
      west.log:1 waits for east.log:8 (2 records held back)
    $ printf 'ker 4\n' >> live/north.log
    $ logcut extend live copy
    copied 4 records (78 bytes)
      east.log: 1 record, through 8
      north.log: 1 record, through 2
      west.log: 2 records, through 2
    $ logcut verify copy
    the copy is whole and consistent: 6 records in 3 logs
    $ flock --shared copy tar -cf snapshot.tar -C copy/current logs

The copied logs are in **copy/current/logs**. To read several of them while runs go on, hold a
shared lock on the folder, as the last line does.

The destination has two trees of logs, and each has a **manifest** that lists their sizes, checksums
and record numbers. A run extends the tree that's out of sight, syncs it and then switches the link
`current`, so a crash never leaves half a cut on show.

| Command | What it does |
|-|-|
| `extend SOURCE DESTINATION` | Makes a copy or extends it. It rereads what was copied before, to notice a rewritten log and to mend a damaged copy. |
| `extend --quick …` | Rereads only the last 4 KB that was copied from each file. It suits frequent runs, with a full one now and then. |
| `extend --rotated …` | Follows logs that are rotated by renaming. The copy remembers it, so later runs needn't repeat it. |
| `extend --allow-gaps …` | Takes a jump between a rotated log's files as skipped numbers, for that run only. |
| `extend --exclude PATTERN …` | Leaves out whatever matches, for that run only. It may be given several times. |
| `extend --dry-run …` | Prints the same report, and changes nothing. |
| `verify DESTINATION` | Checks a copy's references, and the checksums in both its trees, without its source. |

logcut exits with 0 if all is well, even if some records are waiting. It exits with 1 if a log
**needs attention**, as standard error explains, and with 2 if the command failed. For instance, a
log needs attention if it refers to a record that waiting won't bring, or if a link has taken its
place:

    logcut: b:1 will be stuck without a:2 (that log skips that number)
    logcut: north/a: no longer copied, as a link, pipe or device is in its way

A log that no longer begins with what was copied from it is **rewritten**. Its copy stays as it is,
and no new reference to it is met. To put it back, undo the edit or move the odd file away, since
excluding that file isn't enough. The file with the copy's last record has to be there too.

If `verify` finds damage in a log, run `extend` without `--quick`. That mends the tree that it puts
on show, and has the next run replace any damaged file in the other.

## Leaving files out

    logcut extend --exclude README --exclude '*.pid' --exclude north/scratch live copy

Whatever matches isn't copied or warned about, be it a file, a link, a pipe, a device or a folder
with all that's below it. In a pattern, `*` stands for any number of characters other than `/`, even
none or a leading dot. Every other character stands for itself, and case matters. A pattern with no
`/` must match a whole name, at any depth, and one with a `/` must match the whole path below the
top. One that's empty, or begins or ends with `/`, is refused.

- What was copied from a file before stays in the copy, and references to those records are still
  met. A reference to any other record of that log needs attention: "that log is excluded".
- A rotated log's files are matched one by one, so use `a.log*` to leave out a.log and its parts.
  If an excluded file isn't a log in the copy, its parts aren't copied, and need attention until
  they're excluded too.
- A log stops and needs attention where its beginning, or a jump between its files, would skip a
  record in an excluded one. That's so even with `--allow-gaps`, so a run that may begin a log or
  take a jump reads its excluded files.

## Rotated logs
With `--rotated`, a.log.1 and a.log-2027-01-09 are **parts** of a.log, so long as that's a file in
the tree or a log in the copy. A part's name is its log's plus one or more endings, each a `.` or
`-` and digits. The log is its parts, in the order of their first records, and then a.log itself.
The copy has them all in one file, a.log, and references still say `ack=a.log:N`. A copy that
rotation has already stopped goes on once it's given `--rotated`.

Writers must finish with one file before they write to the next. A file that's been copied whole may
be deleted, emptied or compressed, and parts that end in `.gz`, `.xz`, `.bz2` or `.zst` are ignored.
A run that meets a rotation may fail, or leave that log for the next run and exit with 1.

Each file must begin with the very next number, and a log may not begin later than a first record
that an earlier run held back. Otherwise the log has a **gap**, and stops before it:

    logcut: a.log: a part may be missing between records 6 and 9
    logcut: b.log: a part may be missing before record 3

Put the part back, uncompressed, or run once with `--allow-gaps`.

Nothing is added to a log while a part begins later than the log's own file, as when a writer
changes over to dated names. Rename the old file to a part's name, or exclude the part if it isn't
that log's.

## What you can rely on
### What's proved
These rules are proved for the bytes that a run reads and the cut that it chooses. That those bytes
are the source's, and that they reach the disk, is only tested.

- **No copied record refers to an absent one.** If a copy was consistent and matched its manifest,
  as an empty one does, that's still so once a run's cut is added.
- **Nothing is held back without need.** No consistent cut has a record that the run leaves out. A
  log whose new records weren't read counts as having just its copied ones, or none if rewritten.
- **The blame is right.** The record that's blamed for holding a log back is missing, and the held
  record does depend on it.
- **Each log stops at the end of a record.** It never stops before the end of its earlier copy, and
  nothing is added from past the length that the run noted.
- **No reference is overlooked.** Where a run reads a log's new bytes, it finds just the records and
  references up to the noted length. It stops early only at an unfinished or damaged line.
- **The manifest takes nothing back.** It has each log's size and record numbers at the cut. While a
  log's copy is empty, it also keeps a first number that's no later than any record seen there.
- **Only a finished tree is put on show.** `current` is switched only to the tree that was out of
  sight, after the logs have been extended and that tree has its manifest and has been synced.
- **`verify` and a dry run change nothing.** `verify` passes the tree on show only if it has read
  each log in the manifest, and found the size and checksum that the manifest gives.
- **No new record comes from an excluded file.**
- **A rotated log's files are joined cleanly.** Those that were chosen are read in turn, and no
  record is made from the ends of two. None is left out unless damage or a gap is reported.
- **No jump is taken unasked.** Without `--allow-gaps`, no file is taken whose first number was
  found to jump, or to be later than a held first record.
- **No file is taken past a record that was found in an excluded one,** even with `--allow-gaps`.
- **If nothing needs attention, waiting may bring what the held records lack.** Each such record is
  past the end of an undamaged log, or in an absent, uncopied one, and wasn't found to be excluded.
- **These troubles need attention once they're found:** damage, a gap, a part that can't be used, a
  part of an excluded file that isn't in the copy, and a link, pipe or device in a copied log's way.
- **A line that can't be a record isn't kept.** Between reads, a run keeps just one byte of an
  unfinished line that doesn't begin with a digit.

### What's checked on every run
The bytes that are added must have the checksum of those that were read for their references, or
nothing is put on show. A manifest must match its own checksum. The runtime refuses any write
outside the destination.

### What's only tested
The proofs take these jobs on trust, so a mistake in one could get past them:
- A run finds every log, notes its length, and tells if it can't be read or has a link in its way.
- It tells just which logs are rewritten, and remembers that until they're put back. References are
  matched by name and number alone, so an old record can meet one if a rewrite is missed.
- It chooses and orders a rotated log's files, and finds their first numbers and where the copy ends
  in them. So it isn't proved that no record is passed over.
- It tells which files a pattern matches, and which records and parts that keeps out.
- It turns a reference's LOG into the right path, and passes its options on as they were given.
- It writes the logs in the tree that's out of sight, and a manifest that has the right checksums
  and reads back.

These rules are only tested too:
- Each copied file is a prefix of its source and keeps what it had, and the source isn't changed.
- A kill, a power cut or a disk fault leaves a whole cut.
- Runs take turns, and `verify` sees one whole cut while they go on.
- A damaged copy is mended, with no record lost and nothing taken from an excluded file. Once a full
  run or `verify` has passed, no quick run shows earlier damage.
- Rotating between runs changes nothing, and rotating during one passes over no record. Nor is a
  record skipped while its file is there, even if that's excluded or has the log's own name.
- A log that only gains records, even over its padding, isn't called rewritten and fails no run.
- A run is like one on a tree without what it excludes, apart from the stops and reasons above.
  Patterns that match nothing change nothing, apart from one known fault below.
- A rewritten or unreadable log needs attention even when nothing refers to it.
- The report's words, the exit codes and the rest of what `verify` finds are right.
- A whole run on a padded log takes little memory, and a quick run reads little of each part.

The tests compare whole runs with plain models. On a simulated machine they try kills, power cuts
and disk faults, and change a log or start other runs before each file operation. They also kill the
real program beside live writers, and run it beside live rotations.

## Limits
### Known faults
- An excluded file or folder that can't even be looked at, such as a dead network mount, still fails
  the run. Below the top of the tree, it keeps the other logs in its folder from being copied.
- Mending a rotated log from its source takes minutes if thousands of its parts are empty, and the
  copy is locked all that time.
- A pattern that matches nothing can change the warnings, though it shouldn't. If the folder n can't
  be read and a record refers to n/x, then `--exclude x` drops the warning about n/x.

### An old record can meet a new reference
- That can happen if a writer starts its numbers again in the same file, or in a new one that's
  rotated before a run sees it. The log is then called damaged, and not rewritten.
- It can happen with no warning if a log is rewritten while it's excluded, or if the run is quick
  and the edit is before the last 4 KB.
- It can happen if a writer starts its numbers again and is rotated before it reaches the copy's
  first record, since the log then counts as put back.

### Records can be left out with no warning
- A part that ends below the copy's first record is never copied, even if it has a record that a run
  without `--rotated` held back. A quick run judges that by the whole lines in the part's last 4 KB,
  unless `--allow-gaps` might take it past a jump.
- A part that's lost before any record of its log was seen leaves no gap to notice. A dry run sees
  no records, and nor does a run that fails or that can't use one of the log's files.
- Held records drop out of the report if their part is compressed or lost, for as long as the log
  stays empty.
- `--allow-gaps` can't tell a skip from a loss. It applies to every log, doesn't say which gaps it
  passed, and can't be undone. If the part comes back, its log is rewritten until that's moved away.

### Some trouble looks like waiting
- Say that a.1 has `1 x` and is excluded, and `a` has only an unfinished `2 hal`. Then `ack=a:1`
  waits with exit 0, as not yet written, until that line is finished.
- A reference to a mistyped name, or to a folder's, waits for good with exit 0.
- If the logs in one folder vanish, as when its disk isn't mounted, runs warn but exit with 0. They
  exit with 1 only when every log is gone, and even an empty file such as `.keep` counts as a log.

### Copying can be hard to start again
- Nothing drops a file from a copy. Deleting an excluded one there can make every run fail.
- A separate log that's named like a part is taken for one. One `--rotated` run that sees a stray
  file `relay` makes relay-2 its part for good.
- A copy can't go back to running without `--rotated`.
- A first copy may never finish if some log always rotates during it, as a failed run keeps nothing.
- Only a whole word is a reference, so `(ack=a:1)` isn't one. But ordinary text such as `ack=77`
  stops its log until the source is edited, and so does a part that's padded with zeros.
- A copy whose manifest is damaged is refused, even if its logs are sound.
- A run waits for a reader's lock with no time limit, so a reader that hangs stops all copying.
- Older copies still open, but a logcut from before `--exclude` refuses a copy that this one has
  extended. It didn't note a held first record either, so that's seen only at the next run.

### Damage to the copy can go unreported
- A run that mends a copy doesn't say so, which could hide a failing disk.
- A quick run can miss damage inside the copy, and can put a damaged file back on show.
- `verify` passes a missing or emptied file in the tree that's out of sight, though that's the only
  spare of a removed log. A dry run doesn't notice that a copy is too damaged to extend.

### Space, memory and time
The two trees take twice the logs' space.

Memory is about 75 bytes for each reference that isn't copied yet (for `verify`, each reference), as
much for each gap in the numbers, and 400 for each missing log that's referred to. So a log that's
numbered by the time costs memory for every record ever copied: 20 million took 1.8 GB.

Add the size of the longest line that begins with a digit, even an unfinished one. There's no limit
on that, so a line of 2 GB takes 2 GB, as does half a record with that much padding after it. A log
that was padded with zeros to 2 GB, after a whole record, took under 15 MB. Each run still reads the
padding, even a quick one, and a writer may overwrite it with records while runs go on.

A first copy of 2 GB, with 30 million records and 10 million references, took 3 s and 740 MB, and
the second tree 2 s more. After that, a run with nothing new took 0.9 s, or 5 ms with `--quick`.
Those logs cost about the same in 300 parts, except that a quick run took 26 ms.

## Finding your way in the code
A run goes through these files in src/, in this order. NOTES.md has the finer rules.

| Step | Files |
|-|-|
| Read the command line | main.stet, run_options.stet, exclusions.stet |
| List the tree, and tell what each name stands for | listing.stet, parts.stet, roles.stet |
| Put a rotated log's files in order | rotation.stet, members.stet, excluded_files.stet |
| **Trace** each log, which is to read its new records and references | reading.stet, trace.stet |
| Tell which logs are rewritten | rewrites.stet |
| Choose the cut | cut.stet, called by survey.stet, which ties the steps above together |
| Write the copy and put it on show | spare.stet, archive.stet, manifest.stet |
| Report | report.stet |

audit.stet is `verify`. records.stet, whole_copy.stet and the files that end in `_terms` or
`_lemmas` are only for the proofs. src/runs/ has the tests of whole runs, by subject, and test/ has
the scripts that run the built program. `.ci/run` proves the claims and runs all the tests.
