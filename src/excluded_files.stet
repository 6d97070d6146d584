// Looks at the numbers in a rotated log's excluded files. Nothing is copied from those, but they're
// still the log's, so their records mustn't be passed over.
import io
import ./numbers { Number }
import ./parts { Family }
import ./peek
import ./prefix { Check }

pub data ExcludedRecord { file: Text, number: Int }

// For each of these rising numbers, returns the files' highest record between it and the one
// before. Every line is read, since nothing has checked that their numbers rise. A file that can't
// be read may have any record.
pub fn highest_below(top: io.Folder, files: [io.Entry], firsts: [Number]) -> List<ExcludedRecord?> {
  if firsts.is_empty() { return [] }
  var highest = List.filled(firsts.size, (numbers.before_any, Size(0)))
  for position, noted in files {
    {
      file = peek.open_listed(top, noted)

      // Its writer may have added to it, and moved on to the next file, since it was listed.
      peek.for_each_number(file, 0, file.size(), number => {
        at = firsts.partition_point(first => first <= number)
        if at < firsts.size and number > highest[at].0 { highest[at] = (number, position) }
      })
    } catch _ {
      for at, first in firsts { highest[at] = (first - 1, position) }
    }
  }

  highest.map(((number, position)) => if number == numbers.before_any {
    none
  } else {
    some(ExcludedRecord { file: files[position].name, number })
  })
}

pub data Span { first: Number, last: Number }

// Returns the numbers in each excluded part that may have the log's latest records. One that begins
// no later than LOG doesn't. This only chooses a reason, so a file that can't be read is left out.
pub fn latest_spans(top: io.Folder, log: Str, family: Family, check: Check) -> List<Span> {
  if family.excluded.is_empty() { return [] }
  own = family.files.first_where(file => file.name == log)
  own_first = own.map(listed => opening_number(top, listed) else numbers.before_any)
  family.excluded.filter_map(listed => {
    first = try opening_number(top, listed)
    if own_first is some(number) and first <= number { return none }
    some(Span { first, last: (last_number(top, listed, check) catch _ { none }) else first })
  })
}

// Even an unfinished first line counts, so LOG can hide a part's records until that line is whole.
// README.md gives that as a limit.
fn opening_number(top: io.Folder, listed: io.Entry) -> Number? {
  peek.opening_number(peek.open_listed(top, listed), Size(listed.stat.size)) catch _ { none }
}

// A quick run reads only the file's tail, even if that has no whole record.
fn last_number(top: io.Folder, listed: io.Entry, check: Check) -> Number? {
  file = peek.open_listed(top, listed)
  in_tail = highest_from(file, max(file.size() - prefix.tail_size, 0))
  if in_tail is none and check is :full { highest_from(file, 0) } else { in_tail }
}

// Every line is read, since nothing has checked that an excluded file's numbers rise.
fn highest_from(file: io.File, start: Size) -> Number? {
  var highest: Number? = none
  end = file.size()
  peek.for_each_number(file, start, end, number => highest = max(number, highest else number))
  highest
}
