// Where a path's links lead. The file library won't save through a link whose name was typed or
// listed, so they're followed here, a name at a time, without looking outside the working folder.
part of sheet_file

// Linux takes more links than this for a loop.
const max_links = 40

// `folder` is the working folder, and `place` is where the walk has got to. Each is a list of names
// from the root down, and none of those is a link.
type Walk { folder: List<Text>, place: List<Text>, links_followed: Int = 0 }

// Returns the path of the file in the working folder that a path's links lead to, which needn't
// exist. Any other path comes back as it is.
fn follow_links(path: Path) -> Path {
  // A working folder that has been removed has no links, and a sheet elsewhere can still be saved.
  here = io.real_path(".") catch io.Error { reason: :missing, .. } { return path }
  folder = here.split('/').filter(name => not name.is_empty()).map(name => "{name}")
  var walk = Walk { folder, place: folder }
  walk.go(path.display()) catch e { fail io.error(path, e.reason) }
  if walk.links_followed > 0 { walk.path() else path } else { path }
}

// Returns none unless the walk is below the working folder.
fn Walk.path(self) -> Path? {
  if not is_within(@place, @folder) { return none }
  here: Path = "."
  here.inside(@place[@folder.size..].join("/"))
}

fn is_within(place: [Text], folder: [Text]) -> Bool { place.first_items(folder.size) == folder }

// The folders above the working one are known to be folders, so a route can come back through them.
// Anywhere else outside, the walk stops.
fn Walk.go(edit self, route: Str) {
  if route.starts_with("/") { @place.clear() }
  for name in route.split('/') {
    if not is_within(@place, @folder) and not is_within(@folder, @place) { return }
    if @path() is some(path) {
      found = io.stat_no_follow(path) else fail io.error(path, :missing)
      if found.kind is not :folder { fail io.error(path, :not_folder) }
    }

    match name {
      "" | "." => {}
      ".." => _ = @place.pop()
      else => @enter(name)
    }
  }
}

fn Walk.enter(edit self, name: Str) {
  @place.push(name)
  path = @path() else return
  if io.stat_no_follow(path)?.kind is not some(:link) { return }
  if @links_followed == max_links { fail io.error(path, :invalid) }

  @links_followed += 1
  _ = @place.pop()
  @go(system.decode_file_name(file_details.link_target(path)))
}
