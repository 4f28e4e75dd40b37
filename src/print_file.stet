// Prints on disk. Each is a PNG in the working folder, and is written whole or not at all.
import io
import system { FsError }
import unix { FileInfo }
import ./file_names
import ./links { LeadsOut }
import ./sheet_file { Occupied }

const extension = ".png"

// Where a print is to go. `doomed` is the file there that the marbler has agreed to lose. Painting
// can take minutes, so there's no target for a place that already can't be written.
pub type Target { pub readonly path: Path, pub readonly doomed: io.Stat? }

// Returns a target for a print that replaces nothing.
pub fn Target.new(path: Path) -> Target {
  claim never uses files except [files.read]
  claim if succeeds { result.path == path and result.doomed is none }

  check_writable(".") catch reason { fail io.error(path, reason) }
  Target { path, doomed: none }
}

// Does the same, but returns none if the name is taken.
pub fn Target.if_free(path: Path) -> Target? {
  claim if succeeds and result is some(target) { target.path == path and target.doomed is none }

  if is_taken(path) { none } else { Target.new(path) }
}

// Call this only when the marbler has agreed to lose what's there now.
pub fn Target.replacing(path: Path) -> Target {
  claim never uses files except [files.read]
  claim if succeeds { result.path == path }

  doomed = io.stat_no_follow(path) else return Target.new(path)
  check_replaceable(path, doomed) catch FsError(reason) { fail io.error(path, reason) }
  Target { path, doomed }
}

fn check_replaceable(path: Path, found: io.Stat) {
  match found.kind {
    :file => check_writable(path)
    // No link will do, but one that leads out or is blocked has a reason of its own.
    :link => match links.destination_of(path) {
      :led_out => fail LeadsOut {}
      :blocked(reason) => fail reason
      :target(_) | :as_given => fail FsError.denied
    }
    :folder => fail FsError.is_folder
    else => fail FsError.not_file
  }

  check_writable(".")
}

// This asks the system, since a trial save would make a hidden file that a kill could leave behind.
// If the system can't be asked, the write itself finds out.
fn check_writable(place: Path) {
  if FileInfo.check_access(place, :write) is :failed(reason) { fail reason }
}

// Returns the name that's offered for a sheet's print, which is its own without folder or
// `.marble`.
pub fn offered_name(sheet_path: Path) -> Text {
  name = sheet_path.name() else return ""
  "{name}".trim_suffix(sheet_file.extension)
}

// Returns the file for a name that was typed, or none if the name won't do.
pub fn path_for_name(typed: Str) -> Path? { file_names.path_for_typed(typed, extension) }

fn is_taken(path: Path) -> Bool { io.exists(path) }

// Saves a print if the name is free, or if it's still that of the doomed file. A print can take
// minutes, and a yes from before it doesn't cover a file that has come or changed since.
pub fn save(target: Target, png: [u8]) {
  claim never uses files except [files.read, io.save, io.save_new]
  claim before io.save_new(path, contents) { path == target.path and contents == png }
  claim before io.save(path, contents) {
    path == target.path
      and contents == png
      and target.doomed is not none
      and last io.stat_no_follow(target.path) returned found
      and found == target.doomed
  }

  claim if succeeds { io.save returned _ or io.save_new returned _ }

  if target.doomed is not none and io.stat_no_follow(target.path) == target.doomed {
    return io.save(target.path, png)
  }

  io.save_new(target.path, png) catch io.Error { reason: :exists, .. } { fail Occupied {} }
}
