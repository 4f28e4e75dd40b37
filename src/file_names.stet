// The files in the working folder that names stand for. Sheets and prints follow the same rules.

pub const refusal = "Type a name that has no / in it."

// Returns the file that has exactly this name.
pub fn path_of(name: Str) -> Path { "./{name}" }

// Returns the file for a name that was typed, or none if the name won't do. The spaces around it
// are dropped, and the extension is added unless it's there already.
pub fn path_for_typed(typed: Str, extension: Str) -> Path? {
  stem = typed.trim().trim_suffix(extension)
  if stem.is_empty() or stem.contains("/") { return none }
  path_of(stem + extension)
}
