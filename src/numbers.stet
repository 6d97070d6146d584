// The numbers of a log's records. They rise, and may skip some, so they're kept as runs.
import bytes { Bytes }

pub type Number = Int where it >= 0

// What stands for the last number of a log that has no records.
pub const before_any = -1

data Run { first: Number, last: Number }

pub type Numbers { runs: List<Run> = [] }
  claim every run in @runs { run.first <= run.last }
  // This compares only neighbors, since it's tested whenever a manifest is read.
  claim every at in 1..@runs.size { @runs[at - 1].last < @runs[at].first }

pub Numbers is Bytes

pub fn Numbers.new() -> Numbers {
  claim every number: Int { not result.includes(number) }

  Numbers {}
}

pub spec fn Numbers.includes(self, number: Int) -> Bool {
  any run in @runs { run.first <= number <= run.last }
}

pub fn Numbers.has(self, number: Int) -> Bool {
  claim result == @includes(number)

  position = @runs.partition_point(run => run.last < number)
  position < @runs.size and @runs[position].first <= number
}

pub fn Numbers.first(self) -> Number? { @runs.first()?.first }

pub fn Numbers.last(self) -> Int {
  claim result == before_any or @includes(result)
  claim every number: Int {
    if @includes(number) { 0 <= number <= result }
  }

  @runs.last()?.last else before_any
}

pub fn Numbers.count(self) -> Int { @runs.sum(run => run.last - run.first + 1) }

// Returns false, and adds nothing, unless the number is above all the others.
pub fn Numbers.add(edit self, number: Number) -> Bool {
  claim result == (number > (old self).last())
  claim every other: Int {
    @includes(other) == ((old self).includes(other) or (result and other == number))
  }

  if number <= @last() { return false }
  if not @runs.is_empty() and @last() == number - 1 {
    @runs[@runs.size - 1].last = number
  } else {
    @runs.push(Run { first: number, last: number })
  }

  true
}

// Returns the numbers that are no higher than `limit`.
pub fn Numbers.through(self, limit: Int) -> Numbers {
  claim every number: Int {
    result.includes(number) == (@includes(number) and number <= limit)
  }

  count = @runs.partition_point(run => run.first <= limit)
  var runs = copy @runs[..count]
  if count > 0 and runs[count - 1].last > limit { runs[count - 1].last = limit }
  Numbers { runs }
}
