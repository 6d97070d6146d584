# Notes

## Open questions
- **What does a record look like?** SPEC.md gives no format. Here a record is a line that begins
  with its number, and each word `ack=LOG:NUMBER` in it is a reference.
- **What if a log is removed, cut short or rewritten?** SPEC.md only has logs that grow. The copy
  can then no longer be a prefix of its source, and may be all that's left of it. So it's kept as
  it is and reported, and the other logs go on.

## Rules that must always hold
1. Each copied file is an exact prefix of its source, and ends at a whole record.
2. No copied record refers to a record that isn't in the copy.
3. The cut is the latest consistent one within the lengths that were noted.
4. A record that has been copied is never taken back.
5. A kill, a power cut or a full disk leaves the whole earlier cut or the whole new one.
6. The record that's blamed for holding a log back really is missing.
7. The source is never changed.
