// What staff are told when a file and its seal disagree.
import error

// A checksum that differs doesn't show which side has changed.
pub fn mismatch(file: Path, seal: Path) -> error.Error {
  advice: LogLine = "either file may be wrong, so find which differs from a backup and restore it"
  error.other("{file.display()} doesn't match {seal.display()}, and {advice}")
}
