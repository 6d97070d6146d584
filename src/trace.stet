// Reads records, and collects their numbers and references. A record is a line that begins with
// its number, and each word in it of the form ack=LOG:NUMBER is a reference:
//
//     18 breaker 4 opened ack=north/dispatch.log:42
part trace_terms

import ./cut { Log, Reference }
import ./names
import ./numbers { Number, Numbers }
import ./records

pub table Damage | text: Str {
  no_number      | "doesn't begin with a record number"
  out_of_order   | "has a number that isn't above the one before"
  bad_reference  | "has a reference that isn't of the form ack=LOG:NUMBER"
}

// Gives a position to each log that's in the tree or that a record refers to.
pub type Catalog {
  pub readonly names: List<Text> = [],
  by_name: Map<Text, Size> = Map(),
  by_word: Map<List<u8>, Size> = Map(),
}
  claim every position, name in @names { @by_name.get(name) == position }
  claim every name, position in @by_name { @names.get(position) == name }
  claim every word, position in @by_word {
    position < @names.size and names.parse(word) == @names[position]
  }

pub fn Catalog.of(logs: [Text]) -> Catalog {
  claim every name in logs { result.names.has(name) }

  var catalog = Catalog {}
  for name in logs { _ = catalog.position_of(name) }

  catalog
}

fn Catalog.position_of(edit self, name: Str) -> Size {
  claim (old @names).is_prefix_of(@names) and @names.get(result) == name

  if @by_name.get(name) is some(position) { return position }
  @by_name[name] = @names.size
  @names.push(name)
  @names.size - 1
}

// A name has several spellings. Each is parsed only the first time that it's seen.
fn Catalog.position_of_word(edit self, word: [u8]) -> Size? {
  claim (old @names).is_prefix_of(@names)

  claim if result is some(position) {
    position < @names.size and names.parse(word) == @names[position]
  } else {
    names.parse(word) is none
  }

  if @by_word.get(word) is some(position) { return position }
  position = @position_of(try names.parse(word))
  @by_word[copy word] = position
  position
}

// The whole records of one log, as far as it has been read. They end at the byte `end`. Nothing is
// taken from a damaged line or from what follows it, since its references can't be known.
pub type Trace {
  pub readonly log: Log,
  pub readonly end: Size,
  pub readonly damage: Damage? = none,
  pub readonly bytes_read: ProofOnly<List<u8>> = proof_only([]),
  pub readonly excerpt: ProofOnly<Excerpt>,
  unfinished_line: List<u8> = [],
}
  claim is_numbered(@log, @excerpt) and @end == @excerpt.end()
  claim not @unfinished_line.has('\n')
  // A line that can never be a record takes next to no memory, however long it is.
  claim @unfinished_line.size <= 1 or @unfinished_line[0] is '0'..='9'

// Starts after the records that have these numbers, and that end at the byte `end`.
pub fn Trace.after(take known: Numbers, end: Size) -> Trace {
  claim result.log.references.is_empty() and result.excerpt.bytes.is_empty()
  claim result.bytes_read.is_empty() and result.has_read([])
  claim result.excerpt.known == known and result.excerpt.start == end

  spec excerpt = Excerpt { known, start: end, bytes: [] }
  Trace { log: Log { numbers: known, references: [] }, end, excerpt: proof_only(excerpt) }
}

// Takes the log's next bytes, which may begin or end in the middle of a record.
pub fn Trace.add(edit self, chunk: [u8], edit catalog: Catalog) {
  proved require @has_read(@bytes_read)
  proved require are_references_of(@log.references, @excerpt.bytes, catalog.names)
  claim are_references_of(@log.references, @excerpt.bytes, catalog.names)
  claim (old catalog.names).is_prefix_of(catalog.names)
  claim @bytes_read == old @bytes_read + chunk and @has_read(@bytes_read)
  claim @excerpt.known == old @excerpt.known and @excerpt.start == old @excerpt.start

  @bytes_read = proof_only(@bytes_read + chunk)
  var rest = chunk
  while @damage is none {
    invariant rest.size <= chunk.size and rest == chunk[chunk.size - rest.size..]
    invariant @has_read(old @bytes_read + chunk[..chunk.size - rest.size])

    (line, some(after)) = rest.cut('\n') else return @add_unfinished(rest)
    if @unfinished_line.is_empty() {
      @add_line(line, edit catalog)
    } else if @unfinished_line[0].is_digit() {
      @add_line(replace(edit @unfinished_line, []) + line, edit catalog)
    } else {
      @damage = :no_number
    }

    rest = after
  }
}

// If the line doesn't begin with a digit, its first byte is enough to show that it isn't a record.
fn Trace.add_unfinished(edit self, part: [u8]) {
  proved require not part.has('\n')

  @unfinished_line.extend(part)
  if @unfinished_line.first() is some(first) and not first.is_digit() {
    @unfinished_line.truncate(1)
  }
}

fn Trace.add_line(edit self, line: [u8], edit catalog: Catalog) {
  proved require not line.has('\n') and @damage is none
  proved require are_references_of(@log.references, @excerpt.bytes, catalog.names)
  claim are_references_of(@log.references, @excerpt.bytes, catalog.names)
  claim @excerpt.known == old @excerpt.known and @excerpt.start == old @excerpt.start
  claim (old catalog.names).is_prefix_of(catalog.names)
  claim if @damage is not none { is_damaged(line, @log.numbers) }
  claim @unfinished_line == old @unfinished_line
  claim @excerpt.bytes
    == if @damage is none { old @excerpt.bytes + line + ['\n'] } else { old @excerpt.bytes }

  reference_count = @log.references.size
  add_record(edit @log, line, @end, edit catalog) catch damage {
    @log.references.truncate(reference_count)
    @damage = damage
    return
  }

  proof more_references(old @log.references, @log.references, @excerpt.bytes, line, catalog.names)
  proof one_more_record(old @log, @log, @excerpt, line, records.number_of(line) else 0)
  @end += line.size + 1
  @excerpt = proof_only(Excerpt { ..@excerpt, bytes: @excerpt.bytes + line + ['\n'] })
}

const blank = ascii_set(" \t\r")
const marker = "ack="

fn add_record(edit log: Log, line: [u8], offset: Size, edit catalog: Catalog) {
  claim (old catalog.names).is_prefix_of(catalog.names)
  claim (old log.references).is_prefix_of(log.references)
  claim if fails {
    log.numbers == old log.numbers and is_damaged(line, log.numbers)
  }

  claim if succeeds {
    records.number_of(line) is some(record)
      and (every number: Int {
        if (old log.numbers).includes(number) { number < record }
      })
      and (every number: Int {
        log.numbers.includes(number) == ((old log.numbers).includes(number) or number == record)
      })
      and every reference in log.references {
        (old log.references).has(reference)
          or (reference.record == record and reference.offset == offset)
      }
  }

  claim if succeeds {
    misses_none(log.references, line, line.size, catalog.names)
      and every reference in log.references {
        (old log.references).has(reference) or is_read_from(reference, line, catalog.names)
      }
  }

  (digits, text) = split_word(line)
  record = parse_number(digits) else fail Damage.no_number

  var rest = text
  while rest.find_bytes(marker) is some(at) {
    invariant (old catalog.names).is_prefix_of(catalog.names)
    invariant rest.size <= line.size and rest == line[line.size - rest.size..]
    invariant rest.is_empty() or records.is_blank(rest[0])
    invariant misses_none(log.references, line, line.size - rest.size, catalog.names)
    invariant every reference in log.references {
      (old log.references).has(reference) or is_read_from(reference, line, catalog.names)
    }

    begins_word = at > 0 and blank.has(rest[at - 1])
    (word, after) = split_word(rest[at + marker.size..])
    rest = after
    if begins_word {
      (target, number) = parse_reference(word, edit catalog) else fail Damage.bad_reference
      log.references.push(Reference { record, offset, target, number })
    }
  }

  if not log.numbers.add(record) { fail Damage.out_of_order }
}

fn split_word(text: [u8]) -> ([u8], [u8]) {
  claim result.0 == records.first_word(text) and result.1 == text[result.0.size..]

  end = text.find_in_or_end(blank)
  (text[..end], text[end..])
}

fn parse_reference(word: [u8], edit catalog: Catalog) -> (Size, Number)? {
  claim (old catalog.names).is_prefix_of(catalog.names)
  claim if result is some((position, number)) {
    records.target_of(word) is some(target)
      and catalog.names.get(position) == target.name
      and number == target.number
  } else {
    records.target_of(word) is none
  }

  (name, digits) = word.cut_last(':')
  number = try parse_number(try digits)
  (try catalog.position_of_word(name), number)
}

fn parse_number(digits: [u8]) -> Number? { Number.of(try digits.parse_digits(10)) }
