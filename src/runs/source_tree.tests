// What the tests of whole runs do to the files in live/.
import file_details
import io
import server/scenarios { main_host }

pub fn records(first: Int, last: Int) -> Text {
  List.filled_by(last - first + 1, at => "{first + at}\n").join("")
}

pub fn whole_records(text: Str) -> List<Text> {
  var records = text.split('\n').map(line => "{line}\n")
  _ = records.pop()
  records
}

pub fn append(name: Str, text: Str) {
  main_host().run_function(() => io.Folder.open_to_edit("live").open_to_write(name).add(text))
}

// Renames each file that has a number from `from` up, as a rotation does. The log itself is 0.
pub fn shift_files(from: Int) {
  main_host().run_function(() => {
    live = io.Folder.open_to_edit("live")
    for number in reverse from..9 {
      name = if number == 0 { "a" } else { "a.{number}" }
      if live.exists(name) { live.rename(name, "a.{number + 1}") }
    }
  })
}

pub fn deny_access(top: Path, name: Str) {
  path = top.inside(name) else panic("the name stays below the top")
  file_details.chmod(path, 0)
}

pub type Obstacle = link | broken_link | pipe

// Moves a part of the source to "moved", and leaves this in its place.
pub fn Obstacle.displace(self, name: Str) {
  main_host().run_function(() => {
    top: Path = "live"
    path = top.inside(name) else panic("the name stays below the top")
    io.rename(path, "moved")
    match self {
      :link => file_details.make_symlink("/here/moved", path)
      :broken_link => file_details.make_symlink("nowhere", path)
      :pipe => file_details.make_pipe(path, 0x180)
    }
  })
}

pub fn remove_obstacle(name: Str, puts_back: Bool) {
  main_host().run_function(() => {
    here = io.Folder.open_to_edit(".")
    here.remove("live/{name}")
    if puts_back { here.rename("moved", "live/{name}") }
  })
}
