// Sheets on disk. A file holds a sheet's whole history as JSON, so it can be worked on further.
import io
import json
import ./sheet { Sheet }

pub const extension = ".marble"

// The file holds something that the marbler hasn't agreed to lose.
pub data Occupied {}

fn encode(sheet: Sheet) -> List<u8> {
  claim json.decode_saved<Sheet>(result) == sheet

  json.encode(sheet).into_bytes()
}

pub fn load(path: Path) -> Sheet { json.decode_saved<Sheet>(io.read(path)) }

// Saves a sheet if the name is free, or if the file still holds `earlier`.
pub fn save(path: Path, sheet: Sheet, earlier: Sheet?) {
  io.update(path, contents => {
    if contents is some(bytes) {
      held = json.decode_saved<Sheet>(bytes) catch _ { fail Occupied {} }
      if earlier != held { fail Occupied {} }
    }

    encode(sheet)
  })
}

// Saves a sheet over whatever is there. `io.save` wouldn't wait its turn, so another tray's `save`
// could overwrite this one unseen.
pub fn save_over(path: Path, sheet: Sheet) { io.update(path, _ => encode(sheet)) }

// Saves a sheet in the working folder under a name that's free, and returns the name.
pub fn rescue(sheet: Sheet) -> Text {
  var number = 0
  loop {
    number += 1
    name = "rescued-{number}{extension}"
    io.save_new("./{name}", encode(sheet)) catch io.Error { reason: :exists, .. } { continue }
    return name
  }
}

// Returns the names of the sheets in the working folder.
pub fn names() -> List<Text> { io.list_names(".").filter(name => name.ends_with(extension)) }
