// Lists the recorder's folders, which are only made once they're needed.
import io

// A folder that's missing has no names. One that can't be read is a failure.
pub fn names_in(folder: Path) -> List<Text> {
  io.list_names(folder) catch io.Error { reason: :missing, .. } { [] }
}
