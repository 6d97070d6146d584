# logcut

Copies a tree of growing logs, and stops in each at a point where no copied record refers to one
that was left out. Each run extends the earlier copy, and says which missing records hold back the
rest. It's for Linux. Build it with `stet release -o out/logcut`, and put out/ on your PATH.

A **record** is a line that begins with its number. Numbers rise within a log, and may skip. Each
word `ack=LOG:NUMBER` is a **reference**, where LOG is a path below the top of the tree, with `%20`
for a space and `%25` for a percent sign. Every regular file in the tree is a log.

    $ mkdir live
    $ printf '1 open breaker 4\n2 close brea' > live/north.log
    $ printf '7 ack=north.log:1 opened\n8 ack=north.log:2 closed\n' > live/east.log
    $ printf '1 ack=east.log:8 noted\n2 all quiet\n' > live/west.log
    $ logcut extend live copy
    copied 2 records (42 bytes)
      east.log: 1 record, through 7
      north.log: 1 record, through 1
    missing north.log:2, which east.log:8 acknowledges: it wasn't written in full when the lengths were noted
      east.log:8 waits for north.log:2 (1 record held back)
      west.log:1 waits for east.log:8 (2 records held back)
    $ printf 'ker 4\n' >> live/north.log
    $ logcut extend live copy
    copied 4 records (78 bytes)
      east.log: 1 record, through 8
      north.log: 1 record, through 2
      west.log: 2 records, through 2
    $ logcut verify copy
    the copy is whole and consistent: 6 records in 3 logs
    $ flock --shared copy tar -cf snapshot.tar -C copy/current logs

The copied logs are in **copy/current/logs**. To read several of them while runs go on, hold a
shared lock on the folder, as the last line does.

| Command | What it does |
|-|-|
| `extend SOURCE DESTINATION` | Makes a copy or extends it. It rereads what was copied before, to notice a rewritten log and to mend a damaged copy. |
| `extend --quick …` | Rereads only the last 4 KB that was copied from each log, so it misses an edit before that, or damage inside the copy. It suits frequent runs, with a full one now and then. |
| `extend --dry-run …` | Prints the same report, and changes nothing. |
| `verify DESTINATION` | Checks a copy's references, and the checksums in both its trees, without its source. |

If `verify` finds damage in a log, run `extend` without `--quick`. That mends the tree that it puts
on show, and has the next run replace any damaged file in the other.

It exits with 0 if all is well, even if some records are waiting. 1 means that a log needs
attention, as standard error explains, and 2 that the command failed. For instance, `extend` exits
with 1 if any held record refers to one that waiting won't bring, or if a link, pipe or device has
taken the place of a copied log or of a folder above it:

    logcut: b:1 will be stuck without a:2 (that log skips that number)
    logcut: north/a: no longer copied, as a link, pipe or device is in its way

## What it costs
The destination has two trees. A run extends the one that's out of sight, syncs it and switches the
link `current`, so a crash never leaves half a cut. That takes twice the logs' space.

Memory is about 75 bytes for each reference that isn't copied yet (for `verify`, each reference), as
much for each gap in the numbers, and 400 for each missing log that's referred to. A first copy of
2 GB, with 30 million records and 10 million references, took 3 s and 740 MB, and the second tree
2 s more. After that, a run with nothing new took 0.9 s, or 5 ms with `--quick`.

Add the size of the longest line that begins with a digit, even an unfinished one. There's no limit
on that, so a line of 2 GB takes 2 GB, as does half a record with that much padding after it. Any
other line takes next to nothing: a run on a log that was padded with zeros to 2 GB, after a whole
record, took under 15 MB. Each run still reads the padding, even a quick one.

## What's proved
These are about the bytes that a run reads from each log. src/records.stet says what the records and
references in some bytes are.

- **Reading.** A log that's traced is read from the end of its copy to exactly its noted length. The
  run finds every record and reference there and no others, and stops early only at an unfinished
  line or one that really is damaged. Between reads, it keeps just one byte of an unfinished line
  that doesn't begin with a digit.
- **The cut.** No record in it refers to one that's missing or left out, and no consistent cut has a
  record that this one leaves out. The record that's blamed for holding a log back is missing, and
  the held record does depend on it. Here a log that wasn't traced has only its copied records, and
  a rewritten one has none.
- **Where each log stops.** That's at the end of a record, and never below the earlier copy. What's
  added is within the noted length.
- **The manifest.** It gives each log that size, and the numbers of just the records in those bytes.
  It drops no log or record of the earlier manifest.
- **The whole copy.** Suppose that the earlier copy was consistent and matched its manifest, as an
  empty one does. Then the same holds once the cut's bytes are added, for the old records as well as
  the new (src/whole_copy.stet).
- **Writing.** `current` is switched only to the tree that wasn't on show, and only after that tree
  has been given its manifest and synced, and the logs have been extended. `verify` and a dry run
  only read and lock.
- **Verifying.** The tree on show passes only if each log in the manifest was read, and had the
  manifest's size and checksum.
- **Warnings.** If none needs attention, then each missing record that a held one refers to is past
  the end of an undamaged log, or in a log that's neither in the tree nor in the copy. And no link,
  pipe or device that the run found is in a copied log's way.

The proofs stop at the files. They don't show that the bytes that were read are the source's, or
that the files on disk hold the bytes that were chosen. They also rely on `names.parse` to turn the
LOG of a reference into the right path.

**Checked on every run:** the bytes that are added have the checksum of those that were traced, or
nothing is switched. A manifest has to match its own checksum. The runtime refuses any write outside
the destination.

**Only tested:**
- listing the logs and noting their lengths, and telling which are rewritten, can't be read or have
  a link or a pipe in their way
- decoding names, and that a saved manifest reads back
- that each file on disk is a prefix of its source and keeps what it had, and that the source is
  left as it was
- that a kill, a power cut or a disk fault leaves a whole cut
- that a damaged copy is mended, that mending loses no record, and that once a full run or `verify`
  has passed, no quick run shows earlier damage
- that runs take turns, and that `verify` sees one whole cut while they go on
- what else `verify` finds, the report's words, that it raises no false alarm, and the exit codes
- the memory that a whole run takes on a padded log

The tests compare whole runs with plain models, on logs that grow and on logs that are removed,
rewritten or garbled. On a simulated machine they try kills, power cuts and disk faults, and change
a log or start other runs before each file operation. They also kill the real program beside live
writers.
