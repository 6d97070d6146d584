// Runs that meet a kill, a power cut or a disk fault.
import server/scenarios { power_loss, remove_file, run_command, write_file }
import ./machine { copied, extend_copy, on_machine }
import ./mending { copy_twice }
import ./source_tree { append, records, shift_files }

// In each round, each log's new record acknowledges the other's. So a copy that mixes two rounds is
// inconsistent. The records are long enough to cross the disk's blocks.
pub fn log_after(rounds: Int, other: Str) -> Text {
  List.filled_by(rounds, round => "{round} ack={other}:{round} {"x".repeat(3000)}\n").join("")
}

pub fn grow_to(rounds: Int) {
  write_file("live/a", log_after(rounds, "n/b"))
  write_file("live/n/b", log_after(rounds, "a"))
}

// A log that a first run couldn't read has no file, and one that this holds back has an empty one.
pub fn shows(rounds: Int) -> Bool {
  (copied("a") else "") == log_after(rounds, "n/b")
    and (copied("n/b") else "") == log_after(rounds, "a")
}

pub fn copy_rounds(rounds: Int) {
  for round in 1..=rounds {
    grow_to(round)
    expect extend_copy().exit_code == 0
  }
}

// Quick runs trust the spare, so two of them show whatever a failure has left on either side.
fn expect_recovery(rounds: Int) {
  for _ in 0..2 {
    expect extend_copy("--quick").exit_code == 0
    power_loss()
    expect shows(rounds) and run_command("verify copy").exit_code == 0
  }
}

test "whatever fails, the copy is the earlier cut or the new one" with scenarios {
  set_time_limit(300s)
  (rounds, loses_spare) = each((0, false), (2, false), (2, true))
  on_machine(() => {
    copy_rounds(rounds)
    if loses_spare { remove_file("copy/.logcut-a/logs/a") }
    grow_to(rounds + 1)

    result = simulate(() => extend_copy())
    if each(false, true) { power_loss() }
    expect rounds == 0 or run_command("verify copy").exit_code == 0
    expect shows(rounds + 1) or (result.exit_code != 0 and shows(rounds))
    expect_recovery(rounds + 1)
  })
}

test "whatever fails, a rotated log's copy is the earlier cut or the new one" with scenarios {
  set_time_limit(300s)
  on_machine(() => {
    copy_twice()
    if each(false, true) { scenarios.remove_file("copy/.logcut-a/logs/a") }
    append("a", "6\n")
    shift_files(from: 0)
    write_file("live/a", "7\n")

    result = simulate(() => extend_copy("--allow-gaps"))
    if each(false, true) { scenarios.power_loss() }
    expect copied("a") == records(1, 7) or (result.exit_code != 0 and copied("a") == records(1, 5))
    for _ in 0..2 {
      expect extend_copy("--quick").exit_code == 0 and copied("a") == records(1, 7)
      expect run_command("verify copy").exit_code == 0
    }
  })
}
