// Sheets on disk. A file holds a sheet's whole history as JSON, so it can be worked on further.
import io
import json
import ./file_names
import ./links
import ./sheet { Sheet }

pub const extension = ".marble"

// The file holds something that the marbler hasn't agreed to lose.
pub data Occupied {}

fn encode(sheet: Sheet) -> List<u8> {
  claim json.decode_saved<Sheet>(result) == sheet
  claim json.spells(result, sheet)

  json.encode(sheet).into_bytes()
}

spec fn is_where_it_leads(file: Path, path: Path) -> Bool {
  last links.follow(path) returned found and found == file
}

pub fn load(path: Path) -> Sheet {
  claim never uses files except [files.read]
  claim io.read.calls.size == 1 or (fails and links.follow(path) failed _)
  claim before io.read(file) { is_where_it_leads(file, path) }

  // If the file holds what was written for a sheet, that very sheet comes back.
  claim every io.read returned contents {
    every sheet: Sheet {
      if json.spells(contents, sheet) { succeeds and result == sheet }
    }
  }

  json.decode_saved<Sheet>(io.read(links.follow(path)))
}

// Returns whether a file holds this sheet now. One that can't be read doesn't.
pub fn holds(path: Path, sheet: Sheet) -> Bool {
  // A pipe keeps nothing, and reading it could wait forever.
  (io.stat(links.follow(path))?.kind is some(:file) and load(path) == sheet) catch _ { false }
}

// Saves a sheet if the name is free, or if the file still holds `earlier`.
pub fn save(path: Path, sheet: Sheet, earlier: Sheet?) {
  claim never uses files except [files.read, io.update]
  claim before io.update(updated) { is_where_it_leads(updated, path) }
  claim if succeeds { io.update returned _ }

  io.update(links.follow(path), contents => {
    claim if succeeds { json.spells(result, sheet) }
    claim succeeds == may_replace(contents, earlier)

    if not may_replace(contents, earlier) { fail Occupied {} }
    encode(sheet)
  })
}

// Returns whether a file is missing, or holds just the sheet that's expected.
fn may_replace(contents: [u8]?, expected: Sheet?) -> Bool {
  claim if contents is none { result }
  claim if contents is some(bytes) {
    result == (json.decode_saved<Sheet>(bytes) returns held and expected == held)
  }

  bytes = contents else return true
  held = json.decode_saved<Sheet>(bytes) catch _ { return false }
  expected == held
}

// Saves a sheet over whatever is there. `io.save` wouldn't wait its turn, so another tray's `save`
// could overwrite this one unseen.
pub fn save_over(path: Path, sheet: Sheet) {
  claim never uses files except [files.read, io.update]
  claim before io.update(updated) { is_where_it_leads(updated, path) }
  claim if succeeds { io.update returned _ }

  io.update(links.follow(path), _ => {
    claim json.spells(result, sheet)

    encode(sheet)
  })
}

// Saves a sheet in the working folder under a name that's free, and returns the name.
pub fn rescue(sheet: Sheet) -> Text {
  claim never uses files except [io.save_new]
  claim before io.save_new(_, contents) { json.spells(contents, sheet) }
  claim if succeeds { io.save_new returned _ }

  var number = 0
  loop {
    number += 1
    name = "rescued-{number}{extension}"
    io.save_new(file_names.path_of(name), encode(sheet)) catch io.Error { reason: :exists, .. } {
      continue
    }

    return name
  }
}

// Returns the file for a name that was typed, or none if the name won't do.
pub fn path_for_name(typed: Str) -> Path? { file_names.path_for_typed(typed, extension) }

// Returns the file that a name on the command line stands for.
pub fn path_for_argument(given: Path) -> Path {
  name = given.display()
  if name.ends_with(extension) or name.contains("/") { return given }
  found = io.stat(links.follow(given)) catch io.Error { reason: :missing | :not_folder, .. } {
    none
  }

  if found is some(file) and file.kind is not :folder { return given }
  file_names.path_of(name + extension)
}

// Returns whether two paths are known to lead to one file. A failed lookup counts as no, so that a
// sheet whose own folder is out of reach can still be saved under another name.
pub fn is_same(first: Path, second: Path) -> Bool {
  io.is_same_file(links.follow(first), links.follow(second)) catch _ { false }
}

// Returns the names of the sheets in the working folder.
pub fn names() -> List<Text> { io.list_names(".").filter(name => name.ends_with(extension)) }
