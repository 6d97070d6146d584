// What a survey says about the new cut, for the copy and for the report.
part of survey

// Returns the size of a log in the new cut.
pub fn Survey.stop(self, log: Size) -> Size {
  require log < @sources.size

  // It's at the end of a record, and not below the earlier copy.
  claim @sources[log].excerpt().is_boundary(result) and result >= @sources[log].copied_size()

  // Whatever is added is within the length that was noted, or for a rotated log, within that of the
  // last file that was traced.
  claim if result > @sources[log].copied_size() and not @is_rotated {
    @listing.lengths.get(@sources[log].name) is some(length) and result <= length
  }

  claim if result > @sources[log].copied_size() {
    @sources[log].finding is :traced(traced)
      and traced.stretches.last() is some(last)
      and @listing.lengths.get(last.file) is some(length)
      and result <= last.start + length
  }

  source = @sources[log]
  :traced(traced) = source.finding else return source.earlier?.copied.size else 0
  @cut[log]?.blocked.offset else traced.end
}

// Returns the numbers of a log's records in the new cut.
pub fn Survey.kept_numbers(self, log: Size) -> Numbers {
  require log < @sources.size

  // They're the records that were copied before, and those in the bytes up to the stop.
  claim every number: Int {
    result.includes(number)
      == (@sources[log].copied_numbers().includes(number)
        or records.has_record(@sources[log].excerpt().bytes_to(@stop(log)), number))
  }

  // Of the records that may be referred to, they're just those that the cut keeps.
  claim every number: Int {
    if @logs[log].numbers.includes(number) {
      result.includes(number) == cut.is_before_stop(@cut, log, number)
    }
  }

  source = @sources[log]
  if source.finding is not :traced(_) { return source.earlier?.numbers else Numbers.new() }
  hold = @cut[log] else return @logs[log].numbers
  @logs[log].numbers.through(hold.blocked.record - 1)
}

// Returns the lowest record that this run or an earlier one has traced in a log, unless the new cut
// has some of that log.
pub fn Survey.held_first(self, log: Size) -> Number? {
  require log < @sources.size

  // Until some of the log is copied, no record that has been seen in it is forgotten.
  claim if @stop(log) == 0 {
    every number: Int {
      if @logs[log].numbers.includes(number) or @sources[log].earlier?.held_first == number {
        result is some(first) and first <= number
      }
    }
  }

  if @stop(log) > 0 { return none }
  traced = @logs[log].numbers.first()
  before = @sources[log].earlier?.held_first else return traced
  min(before, traced else before)
}

// Whether a pattern keeps this record from being traced.
pub fn Survey.excludes(self, source: Source, number: Number) -> Bool {
  if source.excluded_spans.any(span => span.first <= number <= span.last) { return true }
  if source.earlier is not none { return @listing.exclusions.covers(source.name) }
  @listing.excludes(source.name)
}

pub fn Survey.parts_of(self, log: Str) -> List<Text> {
  family = @families.by_log.get(log) else return []
  family.files.map(file => file.name).filter(name => name != log)
}
