// Logs that are removed or can't be read, or that have a link or a pipe in their way.
import file_details
import io
import server/scenarios { CommandResult, main_host, remove_file, write_file }
import ./machine { copied, extend_copy, extend_from, on_machine }
import ./source_tree { Obstacle, deny_access, remove_obstacle }

test "a removed log needs attention only when every log is gone" with scenarios {
  on_machine([("live/a", "1\n"), ("live/b", "1\n")], () => {
    expect extend_copy().exit_code == 0
    remove_file("live/a")
    expect extend_copy().exit_code == 0
    remove_file("live/b")
    expect extend_copy().exit_code == 1
    expect copied("a") == "1\n" and copied("b") == "1\n"
  })
}

test "a log or a folder that can't be read needs attention" with scenarios {
  name = each("a", "n")
  on_machine([("live/a", "1\n"), ("live/n/b", "1\n")], () => {
    main_host().run_function(() => deny_access("live", name))
    result = extend_copy()
    expect result.exit_code == 1 and result.stderr == "logcut: {name}: access is denied\n"
    expect copied(if name == "a" { "n/b" } else { "a" }) == "1\n"
  })
}

test "a reference to a link needs attention, though the link alone doesn't" with scenarios {
  skipped = "logcut: link: skipped, as it isn't a regular file\n"
  on_machine([("live/a", "1\n")], () => {
    main_host().run_function(
      () => file_details.make_symlink_below(io.Folder.open_to_edit("live"), "link", "a")
    )
    alone = extend_copy()
    expect alone.exit_code == 0 and alone.stderr == skipped

    write_file("live/a", "1\n2 ack=link:1\n")
    result = extend_copy()
    expect result.exit_code == 1 and result.stderr == "{skipped}logcut: a: stuck without link:1\n"
    expect result.stdout.contains(
      "missing link:1, which a:2 acknowledges: that log can't be copied"
    )
  })
}

test "a reference to a log behind a linked folder needs attention" with scenarios {
  on_machine([("live/real/a", "1\n"), ("live/b", "1 ack=n/a:1\n")], () => {
    main_host().run_function(
      () => file_details.make_symlink_below(io.Folder.open_to_edit("live"), "n", "real")
    )
    result = extend_copy()
    expect result.exit_code == 1 and result.stderr.ends_with("logcut: b: stuck without n/a:1\n")
  })
}

test "a log that a run can't reach isn't said not to exist, wherever the way is barred"
    with scenarios {
  (barred, is_link) = (each("n", "n/m", "n/m/a"), each(false, true))
  on_machine(
    [("live/n/m/a", "1\n"), ("live/b", "1 ack=n/m/a:1\n"), ("live/c", "1 ack=z/a:1\n")],
    () => {
      main_host().run_function(() => if is_link {
        live = io.Folder.open_to_edit("live")
        live.rename(barred, "{barred}-moved")
        file_details.make_symlink_below(live, barred, "{barred.cut_last('/').1 else barred}-moved")
      } else {
        deny_access("live", barred)
      })

      result = extend_copy()
      expect result.exit_code == 1
      expect result.stdout.contains("n/m/a:1, which b:1 acknowledges: that log can't be copied")
      expect result.stdout.contains("z/a:1, which c:1 acknowledges: there's no such log")
    },
  )
}

pub const in_its_way = "no longer copied, as a link, pipe or device is in its way"

test "a copied folder that's moved and linked back needs attention" with scenarios {
  on_machine([("live/north/a", "1\n"), ("live/b", "1\n")], () => {
    expect extend_copy().exit_code == 0
    write_file("live/north/a", "1\n2\n")
    main_host().run_function(() => {
      io.rename("live/north", "disk")
      file_details.make_symlink("../disk", "live/north")
    })

    expect extend_copy() == CommandResult {
      exit_code: 1,
      stdout: "copied 0 records (0 bytes)\n",
      stderr: "logcut: north: skipped, as it isn't a regular file\nlogcut: north/a: {in_its_way}\n",
    }

    expect copied("north/a") == "1\n"
  })
}

test "a copied log needs attention for just as long as anything is in its way" with scenarios {
  set_time_limit(120s)
  (barred, first) = (each("n", "n/m", "n/m/a"), each("", "1\n"))
  on_machine([("live/n/m/a", first), ("live/b", "")], () => {
    expect extend_copy().exit_code == 0
    write_file("live/n/m/a", "1\n2\n")
    each(Obstacle.all).displace(barred)

    skipped = "logcut: {barred}: skipped, as it isn't a regular file\n"
    for options in ["--dry-run", "", "--quick", ""] {
      result = extend_copy(options)
      expect result.exit_code == 1 and result.stderr == "{skipped}logcut: n/m/a: {in_its_way}\n"
      expect copied("n/m/a") == first
    }

    comes_back = each(false, true)
    remove_obstacle(barred, comes_back)
    result = extend_copy()
    removed = "logcut: n/m/a: removed from the source, so its copy stays as it is\n"
    expect result.exit_code == 0 and result.stderr == if comes_back { "" } else { removed }
    expect copied("n/m/a") == if comes_back { "1\n2\n" } else { first }
  })
}

test "a link in a rotated log's place stops it, whatever parts it has" with scenarios {
  on_machine(() => {
    expect extend_from("--rotated", [("a", "1\n")]).exit_code == 0
    write_file("live/a.1", "1\n2\n")
    main_host().run_function(() => {
      io.remove("live/a")
      file_details.make_symlink("a.1", "live/a")
    })

    result = extend_copy()
    expect result.exit_code == 1 and result.stderr.contains("a: no longer copied, as a link")
    expect copied("a") == "1\n"
  })
}

test "only the records that weren't copied are kept out by what's in a log's way" with scenarios {
  on_machine([("live/n/a", "1\n3\n")], () => {
    expect extend_copy().exit_code == 0
    is_rewritten = each(false, true)
    if is_rewritten {
      write_file("live/n/a", "7\n")
      expect extend_copy().exit_code == 1
    }

    Obstacle.link.displace(each("n", "n/a"))
    for number in 2..=4 { write_file("live/b{number}", "1 ack=n/a:{number}\n") }
    result = extend_copy()
    reason = if is_rewritten { "has been rewritten" } else { "skips that number" }
    expect result.stdout.contains("n/a:2, which b2:1 acknowledges: that log {reason}\n")
    expect copied("b3") == if is_rewritten { "" } else { "1 ack=n/a:3\n" }
    expect result.stdout.contains("n/a:4, which b4:1 acknowledges: that log can't be copied\n")
  })
}

test "what's in no copied log's way is only a warning, even beside a removed log" with scenarios {
  name = each("a", "m/n", "n/ab", "n/a/b", "na")
  on_machine([("live/n/a", "1\n"), ("live/b", "1\n")], () => {
    expect extend_copy().exit_code == 0
    remove_file("live/n/a")
    write_file("live/{name}", "1\n")
    each(Obstacle.all).displace(name)

    result = extend_copy()
    expect result.exit_code == 0 and result.stderr == """
      logcut: {name}: skipped, as it isn't a regular file
      logcut: n/a: removed from the source, so its copy stays as it is

      """
  })
}
