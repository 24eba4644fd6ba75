// Changes and reads the simulated machine's files, behind the recorder's back.
import io
import server/scenarios { main_host }

with scenarios

pub fn lose(file: Path) {
  main_host().run_function(() => io.remove(file) catch e { panic("{e}") })
}

pub fn move(from: Path, to: Path) {
  main_host().run_function(() => io.rename(from, to) catch e { panic("{e}") })
}

pub fn make_folder(folder: Path) {
  main_host().run_function(() => io.make_private_folders(folder) catch e { panic("{e}") })
}

// The path and contents of everything in a folder, or none if it's missing.
pub fn contents_of(folder: Path) -> List<(Text, List<u8>)>? {
  main_host()
    .run_function(
      () => {
        if not io.exists(folder) { return none }
        some(io.walk(folder, _ => true).map(entry => {
          (copy entry.name, if entry.stat.kind is :file { io.read(entry.path) } else { [] })
        }))
      } catch e {
        panic("{e}")
      }
    )
}
