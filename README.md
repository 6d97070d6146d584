# logcut

Copies a tree of growing logs, and stops in each at a point where no copied record refers to one
that was left out. Each run extends the earlier copy, and says which missing records hold back the
rest. It's for Linux. Build it with `stet release -o out/logcut`, and put out/ on your PATH.

A **record** is a line that begins with its number. Numbers rise within a log, and may skip. Each
word `ack=LOG:NUMBER` is a **reference**, where LOG is a path below the top of the tree, with `%20`
for a space and `%25` for a percent sign. Every regular file in the tree is a log, unless it's
excluded or is a part of a rotated one (see below).

    $ mkdir live
    $ printf '1 open breaker 4\n2 close brea' > live/north.log
    $ printf '7 ack=north.log:1 opened\n8 ack=north.log:2 closed\n' > live/east.log
    $ printf '1 ack=east.log:8 noted\n2 all quiet\n' > live/west.log
    $ logcut extend live copy
    copied 2 records (42 bytes)
      east.log: 1 record, through 7
      north.log: 1 record, through 1
    missing north.log:2, which east.log:8 acknowledges: it wasn't written in full when the lengths were noted
      east.log:8 waits for north.log:2 (1 record held back)
      west.log:1 waits for east.log:8 (2 records held back)
    $ printf 'ker 4\n' >> live/north.log
    $ logcut extend live copy
    copied 4 records (78 bytes)
      east.log: 1 record, through 8
      north.log: 1 record, through 2
      west.log: 2 records, through 2
    $ logcut verify copy
    the copy is whole and consistent: 6 records in 3 logs
    $ flock --shared copy tar -cf snapshot.tar -C copy/current logs

The copied logs are in **copy/current/logs**. To read several of them while runs go on, hold a
shared lock on the folder, as the last line does.

| Command | What it does |
|-|-|
| `extend SOURCE DESTINATION` | Makes a copy or extends it. It rereads what was copied before, to notice a rewritten log and to mend a damaged copy. |
| `extend --quick …` | Rereads only the last 4 KB that was copied from each log, so it misses an edit before that, or damage inside the copy. It suits frequent runs, with a full one now and then. |
| `extend --rotated …` | Follows logs that are rotated by renaming. The copy remembers it, so later runs needn't repeat it. |
| `extend --allow-gaps …` | Takes a jump between a rotated log's files as skipped numbers, for that run only. |
| `extend --exclude PATTERN …` | Leaves out whatever matches, for that run only. It may be given several times. |
| `extend --dry-run …` | Prints the same report, and changes nothing. |
| `verify DESTINATION` | Checks a copy's references, and the checksums in both its trees, without its source. |

If `verify` finds damage in a log, run `extend` without `--quick`. That mends the tree that it puts
on show, and has the next run replace any damaged file in the other.

It exits with 0 if all is well, even if some records are waiting. 1 means that a log needs
attention, as standard error explains, and 2 that the command failed. For instance, `extend` exits
with 1 if any held record refers to one that waiting won't bring, or if a link, pipe or device has
taken the place of a copied log or of a folder above it:

    logcut: b:1 will be stuck without a:2 (that log skips that number)
    logcut: north/a: no longer copied, as a link, pipe or device is in its way

## Leaving files out

    $ logcut extend --exclude README --exclude '*.pid' --exclude north/scratch live copy

Whatever matches isn't copied or warned about, be it a file, a link, a pipe, a device or a folder
with all that's below it. In a pattern, `*` stands for any number of characters other
than `/`, even none or a leading dot. Every other character stands for itself, and case matters. A
pattern with no `/` must match a whole name, at any depth, and one with a `/` the whole path below
the top. One that's empty, or begins or ends with `/`, is refused.

- What was copied from a file before stays in the copy, with no warning, and references to those
  records are still met. The file isn't used to mend that.
- A reference to any other record of an excluded log needs attention: "that log is excluded".
- A rotated log's files are matched one by one, so use `a.log*` to leave out a.log and its parts. If
  an excluded file isn't a log in the copy, its parts aren't copied, and need attention until
  they're excluded too. Any that were already copied as logs go on.
- A log stops and needs attention where its beginning, or a jump between its files, would skip a
  record in an excluded one, even with `--allow-gaps`. To see that, a run that may begin a log or
  take a jump reads its excluded files.

## Rotated logs
With `--rotated`, a.log.1 and a.log-2027-01-09 are **parts** of a.log, so long as that's a file in
the tree or a log in the copy. A part's name is its log's plus one or more endings, each a `.` or
`-` and digits. The log is its parts, in the order of their first records, and then a.log itself.
The copy has them all in one file, a.log, and references still say `ack=a.log:N`. A copy that
rotation has already stopped goes on once it's given `--rotated`.

A file that's been copied whole may be deleted or compressed. Parts that end in `.gz`, `.xz`, `.bz2`
or `.zst` are ignored, and so are those that end before the copy's first record. One that begins
below that record and reaches it makes its log rewritten. A quick run rereads the last 4 KB that was
copied from each file. Writers must finish with one file before they write to the next. A run that
meets a rotation may fail, or leave that log for the next run and exit with 1.

Each file must begin with the very next number, or the log stops before it. Nor may a log begin
later than a first record that an earlier run saw and held back:

    logcut: a.log: a part may be missing between records 6 and 9
    logcut: b.log: a part may be missing before record 3

Put the part back, uncompressed, or run once with `--allow-gaps`.

Nothing is added to a log while a part begins later than the log's own file, as when a writer
changes over to dated names. Rename the old file to a part's name, or exclude the part if it isn't
that log's.

If a log is reported as rewritten, undo the edit or move the odd file away, since excluding it isn't
enough. The file with the copy's last record has to be there too.

There are limits:
- A separate log that's named like a part is taken for one, as relay-2 would be beside relay.
- A part that ends below the copy's first record is never copied, and doesn't show a rewrite. So if
  a writer starts its numbers again and is rotated before it reaches that record, the log counts as
  put back. A quick run looks only at the whole lines in such a part's last 4 KB, unless
  `--allow-gaps` might take it past a jump.
- `--allow-gaps` can't tell a skip from a loss. It applies to every log, and can't be undone: if the
  part then comes back, its log counts as rewritten until the part is moved away.
- A part that's lost before any record of its log was seen leaves no gap to notice. A dry run sees
  none, and nor does a run that fails or that can't use one of the log's files.
- A copy can't go back to running without `--rotated`.

Older copies still open. But a logcut from before `--exclude` calls the manifest of any copy that
this one has extended damaged, and leaves that copy as it is. It didn't note a held first record, so
that's seen only at the next run.

## What it costs
The destination has two trees. A run extends the one that's out of sight, syncs it and switches the
link `current`, so a crash never leaves half a cut. That takes twice the logs' space.

Memory is about 75 bytes for each reference that isn't copied yet (for `verify`, each reference), as
much for each gap in the numbers, and 400 for each missing log that's referred to. A first copy of
2 GB, with 30 million records and 10 million references, took 3 s and 740 MB, and the second tree
2 s more. After that, a run with nothing new took 0.9 s, or 5 ms with `--quick`. Those logs
cost about the same in 300 parts, except that a quick run reads a few KB of each, and took 26 ms.

Add the size of the longest line that begins with a digit, even an unfinished one. There's no limit
on that, so a line of 2 GB takes 2 GB, as does half a record with that much padding after it. Any
other line takes next to nothing: a run on a log that was padded with zeros to 2 GB, after a whole
record, took under 15 MB. Each run still reads the padding, even a quick one. A writer may overwrite
it with records while runs go on.

## What's proved
To **trace** a log is to read the records that aren't copied yet, and their references.
src/records.stet says what those are. The **manifest** is the copy's list of its logs, with their
sizes, checksums and record numbers.

- **Reading.** A log that's traced is read from the end of its copy to exactly its noted length. The
  run finds every record and reference there and no others, and stops early only at an unfinished
  line or one that really is damaged. Between reads, it keeps just one byte of an unfinished line
  that doesn't begin with a digit.
- **Joining.** The files that were chosen for a rotated log are read in turn, each to its noted
  length. None of them is left out unless the log is reported as damaged or as having a gap, and no
  record is made from the ends of two. Without `--allow-gaps`, no file is taken whose first number
  jumps, and the log doesn't begin later than a first record that was held back. Even with it, no
  file is taken past the record that was found below it in an excluded one. Finding that record,
  choosing the files, ordering them, and finding their first numbers and where the copy ends in them
  are only tested. So it isn't proved that no record is passed over.
- **Excluding.** No new record is taken from an excluded file. Which files a pattern matches is only
  tested, as is that they aren't used to mend the copy.
- **The cut.** No record in it refers to one that's missing or left out, and no consistent cut has a
  record that this one leaves out. The record that's blamed for holding a log back is missing, and
  the held record does depend on it. Here a log that wasn't traced has only its copied records, and
  one that's found to be rewritten has none.
- **Where each log stops.** It stops at the end of a record, and never before the end of its earlier
  copy. Nothing is added from past a noted length.
- **The manifest.** It has each log's size at that stop, and the numbers of just the records before
  it. It never drops a log or a record. Until some of a log is copied, it notes a first number no
  later than any record traced there, and never raises that. Its checksums are only tested.
- **The whole copy.** If a copy was consistent and matched its manifest, as an empty one does, then
  that's still so once the cut is added, for old records as well as new (src/whole_copy.stet).
- **Writing.** The link `current` is switched only to the tree that was out of sight, and only after
  the logs have been extended and that tree has been given its manifest and synced. That the logs
  are written in that tree is only tested. `verify` and a dry run only read and lock.
- **Verifying.** A tree passes only if each log in the manifest was read, and had the size and
  checksum that the manifest gives.
- **Warnings.** If nothing needs attention, then each missing record that a held one refers to is
  past the end of an undamaged log, or in a log that's never been copied and is absent, and it
  wasn't found to be excluded. Also, no log has stopped at damage, a gap or a part that can't be
  used, no part was found to belong to an excluded file that isn't in the copy, and no link, pipe or
  device was found in a copied log's way. Telling which records and parts an exclusion keeps out is
  only tested. That a rewritten or unreadable log needs attention even when nothing refers to it is
  only tested.

These rules all depend on some things that are only tested:
- **Which logs are traced.** A run that missed a log, or wrongly took it for rewritten, would still
  meet every rule above.
- **Noticing that a log was rewritten.** A reference is matched by name and number alone. So if a
  run misses a rewrite, as a quick one can, a new reference may be met by the old record. That a
  rewrite is remembered until the log is put back is only tested too.
- **The files.** The rules are about the bytes that a run reads and chooses. They don't show that
  those are the source's, or that they reach the disk.
- **Names and options.** A reference's LOG has to be turned into the right path, and options such as
  `--allow-gaps` have to be passed on as they were given.

**Checked on every run:** the bytes that are added have the checksum of those that were traced, or
nothing is switched. A manifest has to match its own checksum. The runtime refuses any write outside
the destination.

**Also only tested:**
- noting the lengths, and telling which logs can't be read or have a link or a pipe in their way
- that rotating between runs changes nothing, and that rotating during one passes over no record
- that no record is skipped while its file is there, even if that's excluded or has the log's own
  name
- that a log that only gains records, even over its padding, isn't called rewritten and fails no run
- that a run is like one on a tree without what it excludes, apart from the stops and reasons above,
  and that patterns that match nothing change nothing
- that a saved manifest reads back
- that each file on disk is a prefix of its source and keeps what it had, and that the source is
  left as it was
- that a kill, a power cut or a disk fault leaves a whole cut
- that a damaged copy is mended, that mending loses no record, and that once a full run or `verify`
  has passed, no quick run shows earlier damage
- that runs take turns, and that `verify` sees one whole cut while they go on
- what else `verify` finds, the report's words, that it raises no false alarm, and the exit codes
- the memory that a whole run takes on a padded log, and how little a quick run reads of each part

The tests compare whole runs with plain models, on logs that grow and on logs that are removed,
rewritten, garbled, rotated or excluded. On a simulated machine they try kills, power cuts and disk
faults, and change or rotate a log or start other runs before each file operation. They also kill
the real program beside live writers, and run it beside live rotations and logs that are filled in
place.
