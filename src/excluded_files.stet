// Looks at the numbers in a rotated log's excluded files. Nothing is copied from those, but they're
// still the log's, so their records mustn't be passed over.
import io
import ./numbers { Number }
import ./peek

pub data ExcludedRecord { file: Text, number: Int }

// For each of these rising numbers, returns the files' highest record between it and the one
// before. A file that can't be read may have any record.
pub fn highest_below(top: io.Folder, files: [io.Entry], firsts: [Number]) -> List<ExcludedRecord?> {
  var highest = List.filled(firsts.size, (numbers.before_any, Size(0)))
  for position, noted in files {
    {
      file = peek.open_listed(top, noted)

      // Its writer may have added to it, and moved on to the next file, since it was listed.
      _ = peek.find_number(file, 0, file.size(), number => {
        at = firsts.partition_point(first => first <= number)
        if at < firsts.size and number > highest[at].0 { highest[at] = (number, position) }
        false
      })
    } catch _ {
      for at, first in firsts { highest[at] = (first - 1, position) }
    }
  }

  highest.map(((number, position)) => if number == numbers.before_any {
    none
  } else {
    some(ExcludedRecord { file: files[position].name, number })
  })
}
