// Puts a file's failure into words for the tray's last row.
import io
import ./links { LeadsOut }

// `reason` is like "it's a folder", and `file_and_reason` is like "./a.marble: it's a folder".
pub data Trouble { reason: Text, file_and_reason: Text }

// Runs an action on the file at `path`, and fails with a Trouble if the disk or a link stops it.
pub fn explain<T, E>(path: Path, action: fn() -> T fails io.Error | LeadsOut | E) -> T
    fails Trouble | E {
  action() catch e {
    match e {
      io.Error(problem) => fail Trouble {
        reason: "{problem.reason.error()}",
        file_and_reason: problem.unquoted(),
      }
      LeadsOut(reason) => fail Trouble {
        reason: "{reason}",
        file_and_reason: "{path.display()}: {reason}",
      }
      else => fail e
    }
  }
}
