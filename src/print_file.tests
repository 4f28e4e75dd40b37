import file_details
import system { FakeDisk }
import tasks

with Fs, Disk, FileInfo, FileControl = FakeDisk.new()

test "the name that's offered is the sheet's own, without folder or .marble" {
  expect offered_name("a.b.marble") == "a.b" and offered_name("art/a.b.marble") == "a.b"
  expect offered_name("../old") == "old" and offered_name("art/.marble") == ""
}

test ".png is added to a name unless it already ends so" {
  expect path_for_name(each("a.b", "a.b.png", " a.b "))?.display() == "./a.b.png"
  expect path_for_name(each("", " ", ".png", "a/b", "../a", "/a.png")) is none
}

test "without a yes, a print replaces nothing, not even a link that leads nowhere" {
  io.save("a.png", "old")
  file_details.make_symlink("gone", "b.png")
  io.make_folders("c.png")
  path = path_for_name(each("a", "b", "c")) else panic("it's refused")
  expect is_taken(path)
  expect save(Target.new(path), "new") fails Occupied {}
  expect io.read("a.png") == "old" and io.list_names(".") == ["a.png", "b.png", "c.png"]
}

test "a yes covers the file that was there, even if it's removed, and no other" {
  io.save("a.png", "old")
  target = Target.replacing("a.png")
  if each(true, false) { io.remove("a.png") }
  save(target, "new")
  expect io.read("a.png") == "new"
  expect save(target, "newer") fails Occupied {}
}

test "of two trays that print to one name at once, the second is refused" {
  simulate(only: [], () => {
    prints = ["one", "two"]
    were_saved = tasks.map(prints, png => {
      save(Target.new("a.png"), png) catch Occupied {} { return false }
      true
    })

    expect were_saved.count(was_saved => was_saved) == 1
    expect io.read("a.png") == prints[if were_saved[0] { 0 } else { 1 }]
  })
}

test "a disk that fills up partway leaves the folder as it was" {
  io.save("old.png", "old")
  target = if each(true, false) { Target.replacing("old.png") } else { Target.new("new.png") }
  Fs.free_bytes = each(0, 5000)
  expect save(target, "new".repeat(5000)) fails io.Error { reason: :full, .. }
  expect io.list_names(".") == ["old.png"] and io.read("old.png") == "old"
}

test "a power cut leaves the whole print, or what was there" {
  is_replacing = each(true, false)
  if is_replacing { io.save("a.png", "old") }
  before = copy Fs.files.get("a.png")
  png = "new".repeat(5000)
  Disk.power_loss_after = each(0..15)
  save(Target.replacing("a.png"), png) catch _ {}
  Disk.restart(each(0..5))
  expect Fs.files.get("a.png") == before or io.read("a.png") == png
}
