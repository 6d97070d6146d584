// Compares whole runs with plain models of the spec, which work on whole texts and share no code
// with the program.
import server/scenarios { read_file, remove_file, run_command, write_file }
import ./machine { copied, extend_copy, flags, on_machine }
import ./source_tree { whole_records }

table Center | file: Str {
  north      | "north"
  south      | "grid/south"
  west       | "grid/west"
}

type Small = Int where 1 <= it <= 4

type Step =
  | request(Center)
  | reply(Center, to: Center, number: Small)
  | skip_a_number(Center)
  | run(is_quick: Bool, is_torn: Bool)  // A torn run finds each log's last record unfinished.

fn is_supported(record: Str, kept: [List<Text>]) -> Bool {
  record.words().all(word => {
    reference = word.strip_prefix("ack=") else return true
    Center.all.any(center => {
      kept[Int(center)].any(other => reference == "{center.file}:{other.cut(' ').0}")
    })
  })
}

// Whether one of the records refers to a number that's below a log's last, and isn't in it.
fn refers_to_a_gap(logs: [List<Text>]) -> Bool {
  logs.any(records => records.any(record => Center.all.any(center => {
    last = logs[Int(center)].last()?.cut(' ').0.to_int() else 0
    digits = record.trim_end().cut_text("ack={center.file}:").1 else return false
    digits.to_int() is some(number) and number < last and not is_supported(record, logs)
  })))
}

fn plain_cut(texts: [Text]) -> List<Text> {
  var kept = texts.map(text => whole_records(text))
  while kept.find_where(records => not records.all(record => is_supported(record, kept)))
      is some(log) {
    _ = kept[log].pop()
  }

  kept.map(records => records.join(""))
}

test "the copy matches a plain model, however the logs grow" (steps: List<Step>) with scenarios {
  var texts: List<Text> = ["", "", ""], last = [0; 3], written = copy texts
  on_machine(
    () => for step in steps + [Step.run(is_quick: false, is_torn: false)] {
      match step {
        :request(center) | :reply(center, _, _) => {
          last[Int(center)] += 1
          body = if step is :reply(_, to, number) { "ack={to.file}:{number}" } else { "open" }
          texts[Int(center)].add("{last[Int(center)]} {body}\n")
        }
        :skip_a_number(center) => last[Int(center)] += 1
        :run(is_quick, is_torn) => {
          for log, center in Center.all {
            if texts[log] != written[log] {
              written[log] = if is_torn { texts[log].trim_end() } else { texts[log] }
            }

            write_file("live/{center.file}", written[log])
          }

          result = extend_copy(flags(is_quick: is_quick))
          expect Center.all.map(center => copied(center.file) else "no file") == plain_cut(written)
          is_stuck = refers_to_a_gap(written.map(text => whole_records(text)))
          expect result.exit_code == if is_stuck { 1 } else { 0 }

          // Each record that's blamed is in none of the logs.
          for line in result.stdout.lines() {
            blamed = (line.strip_prefix("missing ") else continue).cut(',').0
            expect not is_supported("ack={blamed}", written.map(text => whole_records(text)))
          }
        }
      }
    }
  )
}

type Upset = remove | rewrite | cut_short | garble | put_back

// A run follows each event. It adds a record that may acknowledge another, or upsets the log.
data Event { center: Center, reply_to: (Center, Small)?, upset: Upset?, is_quick: Bool }

// What the model knows of a log: all that was written to it, what it holds now, and its copy.
data ModelLog {
  written: Text = "",
  source: Text? = "",
  copied: Text = "",
  is_rewritten: Bool = false,
}

fn ModelLog.apply(edit self, event: Event) {
  if event.upset is none {
    body = if event.reply_to is some((to, number)) { "ack={to.file}:{number}" } else { "open" }
    @written.add("{whole_records(@written).size + 1} {body}\n")
  }

  @source = match event.upset else Upset.put_back {
    :remove => none
    :rewrite => @written.replace("open", "shut")
    :cut_short => copy @written[..@written.size / 2]
    :garble => "{@copied}garbled\n99\n"
    :put_back => copy @written
  }
}

// Gives each log all its new records, and then takes back those that lack what they refer to.
fn extend_model(edit logs: [ModelLog]) {
  var added = List.filled(logs.size, List<Text>())
  for at, edit log in logs {
    source = log.source else continue
    log.is_rewritten = not source.starts_with(log.copied)
    added[at] = whole_records((source.strip_prefix(log.copied) else "").cut_text("garbled").0)
  }

  loop {
    usable = List.filled_by(logs.size, at => if logs[at].is_rewritten {
      List<Text>()
    } else {
      whole_records(logs[at].copied) + added[at]
    })

    at = added.find_where(records => not records.all(record => is_supported(record, usable)))
      else break
    _ = added[at].pop()
  }

  for at, edit log in logs { log.copied.add(added[at].join("")) }
}

// A log is rewritten or garbled, they're all gone, or a held record refers to one that's gone.
fn needs_attention(logs: [ModelLog]) -> Bool {
  usable = logs.map(log => whole_records(if log.is_rewritten { "" } else { log.copied }))
  logs.all(log => log.source is none) or logs.any(log => {
    source = log.source else return false
    held = source.strip_prefix(log.copied) else return true
    held.contains("garbled") or whole_records(held).any(record => Center.all.any(center => {
      logs[Int(center)].source is none
        and record.contains("ack={center.file}:")
        and not is_supported(record, usable)
    }))
  })
}

test "the copy matches a plain model, whatever befalls the logs" (events: List<Event>)
    with scenarios {
  set_time_limit(120s)
  var logs = List.filled(3, ModelLog {})
  on_machine(() => {
    for center in Center.all { write_file("live/{center.file}", "") }
    expect extend_copy().exit_code == 0

    for event in events {
      path = "live/{event.center.file}"
      logs[Int(event.center)].apply(event)
      write_file(path, logs[Int(event.center)].source else "")
      if logs[Int(event.center)].source is none { remove_file(path) }

      result = extend_copy(flags(is_quick: event.is_quick))
      extend_model(edit logs)
      expect result.exit_code == if needs_attention(logs) { 1 } else { 0 }
      for at, center in Center.all {
        expect copied(center.file) == logs[at].copied
        expect read_file("live/{center.file}") == logs[at].source
      }

      // Whatever the model says, the copy has all that its old and new records refer to.
      shown = Center.all.map(center => whole_records(copied(center.file) else ""))
      expect shown.all(records => records.all(record => is_supported(record, shown)))
      expect run_command("verify copy").exit_code == 0
    }
  })
}
