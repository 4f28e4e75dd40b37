// The files in the working folder that names stand for. Sheets and prints follow the same rules.

pub const refusal = "Type a name that has no / in it."

// Returns the file that has exactly this name. The name is data, so the file library confines the
// path to the working folder, and won't save through it if it's a link.
pub fn path_of(name: Str) -> Path { "./{name}" }

// Returns whether a path may be one of those, so that its links have to be followed for it. Only
// the spelling tells, so a path from the command line that starts with ./ counts too.
pub fn is_confined(path: Path) -> Bool { path.display().starts_with("./") }

// Returns the file for a name that was typed, or none if the name won't do. The spaces around it
// are dropped, and the extension is added unless it's there already.
pub fn path_for_typed(typed: Str, extension: Str) -> Path? {
  stem = typed.trim().trim_suffix(extension)
  if stem.is_empty() or stem.contains("/") { return none }
  path_of(stem + extension)
}
