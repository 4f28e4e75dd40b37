import system { FakeDisk }
import tasks
import ./paper { Paper }
import ./sheet { Comb, Drop, Spot }

with Fs, Disk, FileInfo, FileControl = FakeDisk.new()

const blank = Sheet.blank()

fn sample() -> Sheet {
  drop = Drop { center: Spot { x: 1, y: -2 }, radius: 300, ink: 4 }
  Sheet {
    palette: :tulip,
    moves: [
      :drop(drop),
      :spatter([drop]),
      :pull([Spot { x: 0, y: 0 }, Spot { x: 0, y: 456 }]),
      :comb(Comb { direction: :left, spacing: 1200, tooth: 7 }),
    ],
  }
}

const sample_json = `{"palette":"tulip","moves":[`
  + `{"drop":{"center":{"x":1,"y":-2},"radius":300,"ink":4}},`
  + `{"spatter":[{"center":{"x":1,"y":-2},"radius":300,"ink":4}]},`
  + `{"pull":[{"x":0,"y":0},{"x":0,"y":456}]},`
  + `{"comb":{"direction":"left","spacing":1200,"tooth":7}}]}`

test "a saved sheet reopens as it was" (sheet: Sheet) {
  save("a.marble", sheet, none)
  expect load("a.marble") == sheet
}

test "a file from the first release still opens" {
  Fs.files["a.marble"] = copy sample_json.bytes
  expect load("a.marble") == sample()
}

const paper_json = `"paper":{"shape":"tall","size":12,"x":-125,"y":500}`

fn sample_json_with(paper: Str) -> Text { "\{{paper},{sample_json[1..]}" }

test "a file has its paper, or else wide paper of size 4 at the center" {
  Fs.files["old.marble"] = copy sample_json.bytes
  expect load("old.marble").paper == Paper { shape: :wide, size: 4, x: 0, y: 0 }

  Fs.files["new.marble"] = sample_json_with(paper_json).into_bytes()
  expect load("new.marble").paper == Paper { shape: :tall, size: 12, x: -125, y: 500 }
}

test "a damaged file is refused" {
  damaged = each(
    "",
    "\{}",
    sample_json[..60],
    sample_json.replace(`"ink":4`, `"ink":6`),
    sample_json.replace("1200", "0"),
    sample_json.replace("456", "99999999999"),
    sample_json_with(paper_json.replace(":12,", ":7,")),
    sample_json_with(paper_json.replace("500", "10000000")),
  )

  Fs.files["a.marble"] = copy damaged.bytes
  expect load("a.marble") fails json.Error { .. }
}

test "a save replaces only the sheet that it expects" {
  save("a.marble", blank, none)
  save("a.marble", sample(), blank)
  expect save("a.marble", blank, each(none, some(blank))) fails Occupied {}
  expect load("a.marble") == sample()

  Fs.files["list.marble"] = copy "milk, eggs".bytes
  expect save("list.marble", blank, none) fails Occupied {}
}

test "of two trays that save over one sheet at once, the second is refused" {
  save("a.marble", blank, none)
  sheets = [sample(), Sheet { ..sample(), palette: :iznik }]
  were_saved = tasks.map(sheets, sheet => {
    save("a.marble", sheet, blank) catch Occupied {} { return false }
    true
  })

  expect were_saved.count(was_saved => was_saved) == 1
  expect load("a.marble") == sheets[if were_saved[0] { 0 } else { 1 }]
}

test "a sheet that replaces a file isn't lost to a tray that's saving there at the same time" {
  save("a.marble", blank, none)
  replacement = Sheet { ..sample(), palette: :iznik }
  simulate(only: [], () => {
    _ = tasks.map([true, false], is_replacing => {
      if is_replacing {
        save_over("a.marble", replacement)
      } else {
        save("a.marble", sample(), blank) catch Occupied {} {}
      }
    })
  })

  expect load("a.marble") == replacement
}

test "a power cut during a save leaves the old sheet or the new one" {
  save("a.marble", blank, none)
  Disk.power_loss_after = each(0..10)
  save("a.marble", sample(), blank) catch _ {}
  Disk.restart(each(0..5))
  expect [blank, sample()].has(load("a.marble"))
}

// Returns whether the sample was said to be saved over a blank sheet.
fn try_to_save_sample(is_replacing: Bool) -> Bool {
  if is_replacing {
    save_over("a.marble", sample()) catch _ { return false }
  } else {
    save("a.marble", sample(), blank) catch _ { return false }
  }

  true
}

test "a sheet that's said to be saved survives a power cut, and so does one that wasn't replaced" {
  save("a.marble", blank, none)
  Disk.power_loss_after = each(0..20)
  was_saved = try_to_save_sample(is_replacing: each(false, true))
  Disk.restart(each(0..5))
  expect load("a.marble") == sample() or (not was_saved and load("a.marble") == blank)
}

test "only sheets are listed" {
  for name in ["b.marble", "notes.txt", "a.marble"] { Fs.files[name] = [] }
  expect names() == ["a.marble", "b.marble"]
}
