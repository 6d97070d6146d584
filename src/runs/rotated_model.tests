// Compares whole runs with a plain model of rotated logs, which works on whole records and shares
// no code with the program.
import io
import server/scenarios { main_host, run_command, write_file }
import ./machine { copied, extend_copy, extend_from, flags, on_machine }

table Center | file: Str {
  north      | "a.log"
  south      | "n/b"
}

type Small = Int where 1 <= it <= 6

// A run follows each event.
data Event { center: Center, action: Action, is_quick: Bool, allows_gaps: Bool }

type Action =
  | write(reply_to: Small?, is_torn: Bool)  // A torn record is finished by the log's next event.
  | rotate(is_dated: Bool, makes_new_file: Bool)
  | compress_copied_parts
  | lose(part: Small)
  | bring_back

data Record { number: Int, reply_to: Int?, line: Text }
data ModelFile { records: List<Record> = [], is_dated: Bool = false, state: FileState = :there }
type FileState = there | compressed | lost | not_made

// The last file is the log itself, and the others are its parts, oldest first.
data ModelLog {
  files: List<ModelFile> = [ModelFile {}],
  is_torn: Bool = false,
  copied: List<Record> = [],
  seen: List<Int> = [],  // The numbers that any run has reached.
}

fn ModelLog.last_copied(self) -> Int { @copied.last()?.number else 0 }

fn ModelLog.apply(edit self, center: Center, action: Action) {
  @is_torn = false
  newest = @files.size - 1
  copied_through = @last_copied()
  match action {
    :write(reply_to, is_torn) => {
      number = @files.sum(file => file.records.size) + 1
      other = Center.all[1 - Int(center)].file
      body = if reply_to is some(wanted) { "ack={other}:{wanted}" } else { "open" }
      @files[newest].records.push(Record { number, reply_to, line: "{number} {body}\n" })
      @files[newest].state = :there
      @is_torn = is_torn
    }
    :rotate(is_dated, makes_new_file) => if @files[newest].state is :there {
      @files[newest].is_dated = is_dated
      @files.push(ModelFile { state: if makes_new_file { :there } else { :not_made } })
    }
    :compress_copied_parts | :lose(_) => for at in 0..newest {
      @files[newest].state = :there
      if action is :lose(part) {
        if part - 1 == at { @files[at].state = :lost }
      } else if @files[at].records.all(record => record.number <= copied_through) {
        @files[at].state = :compressed
      }
    }
    :bring_back => for edit file in @files {
      if file.state is :lost and file.records.all(record => record.number > copied_through) {
        file.state = :there
      }
    }
  }
}

fn text_of(records: [Record]) -> Text { records.map(record => record.line).join("") }

// Writes the log's files to live/, and all its records to one file in plain/.
fn ModelLog.write(self, name: Str) {
  for at, file in @files {
    age = @files.size - 1 - at
    ending = if age == 0 { "" } else if file.is_dated { "-2027-01-{at}" } else { ".{age}" }
    text = text_of(file.records)
    if file.state is :compressed { write_file("live/{name}{ending}.gz", "not text\n") }
    if file.state is :there {
      write_file("live/{name}{ending}", if age == 0 and @is_torn { text.trim_end() } else { text })
    }
  }

  all = text_of(@files.flat_map(file => file.records))
  write_file("plain/{name}", if @is_torn { all.trim_end() } else { all })
}

// Returns the copied records and all that may follow them, and the gap that ends those.
fn ModelLog.reach(self, allows_gaps: Bool) -> (List<Record>, Text?) {
  var reached = copy @copied
  for at, file in @files {
    if file.state is not :there { continue }
    torn = if @is_torn and at == @files.size - 1 { 1 } else { 0 }
    for record in file.records[..file.records.size - torn] {
      if reached.last()?.number is some(last) {
        if record.number <= last { continue }
        if record.number > last + 1 and not allows_gaps {
          return (reached, "a part may be missing between records {last} and {record.number}")
        }
      } else if @seen.any(number => number < record.number) and not allows_gaps {
        return (reached, "a part may be missing before record {record.number}")
      }

      reached.push(record)
    }
  }

  (reached, none)
}

fn is_met(record: Record, others: [Record]) -> Bool {
  record.reply_to is none or others.any(other => other.number == record.reply_to)
}

// Extends the model's copy, and returns its gaps and whether a record is held for good.
fn extend_model(edit logs: [ModelLog], allows_gaps: Bool) -> (List<Text>, Bool) {
  reaches = logs.map(log => log.reach(allows_gaps))
  var kept = reaches.map(reach => reach.0)
  while [0, 1].first_where(at => not kept[at].all(record => is_met(record, kept[1 - at])))
      is some(at) {
    _ = kept[at].pop()
  }

  for at, edit log in logs {
    log.copied = kept[at]
    log.seen.append(reaches[at].0.map(record => record.number))
  }

  gaps = Center.all.filter_map(
    center => reaches[Int(center)].1.map(gap => "logcut: {center.file}: {gap}")
  )
  is_stuck = [0, 1].any(at => reaches[at].0.any(record => {
    others = reaches[1 - at].0
    record.reply_to is some(wanted)
      and not is_met(record, others)
      and others.any(other => other.number > wanted)
  }))

  (gaps, is_stuck)
}

fn try_history(events: [Event]) {
  var logs = List.filled(2, ModelLog {}), has_lost = false
  on_machine(() => {
    expect extend_from("--rotated", Center.all.map(center => (center.file, ""[..]))).exit_code == 0
    for event in events {
      logs[Int(event.center)].apply(event.center, event.action)
      has_lost = has_lost or logs.any(log => log.files.any(file => file.state is :lost))
      main_host().run_function(() => io.remove_tree("live"))
      for at, center in Center.all { logs[at].write(center.file) }

      options = flags(is_quick: event.is_quick, allows_gaps: event.allows_gaps)
      result = extend_copy(options)
      (gaps, is_stuck) = extend_model(edit logs, event.allows_gaps)
      for at, center in Center.all { expect copied(center.file) == text_of(logs[at].copied) }
      expect result.stderr.lines().filter(line => not line.contains("stuck")).join("\n")
        == gaps.join("\n")
      expect result.exit_code == if is_stuck or not gaps.is_empty() { 1 } else { 0 }

      // Until a part is lost, it's as if the logs had never been rotated.
      if not has_lost {
        expect result == run_command("extend {options} plain plain-copy")
      }
    }

    expect run_command("verify copy").exit_code == 0
  })
}

test "the copy matches a plain model, however the logs rotate" (events: List<Event>)
    with scenarios {
  set_time_limit(120s)
  try_history(events)
}

// Random events seldom lose a part that has records between two others that do.
test "the copy matches a plain model after a part is lost" (
  replies: [Small?; 3],
  lost: Small,
  events: List<Event>,
) with scenarios {
  set_time_limit(120s)
  rotation = Action.rotate(is_dated: false, makes_new_file: true)
  actions = replies.flat_map(reply_to => [Action.write(reply_to, is_torn: false), rotation])
    + [Action.lose(lost % 3 + 1), Action.write(none, is_torn: false)]
  try_history(
    actions.map(action => Event { center: :north, action, is_quick: false, allows_gaps: false })
      + events
  )
}
