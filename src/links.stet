// Where a path's links lead. The file library won't save through a link whose name was typed or
// listed, and the runtime writes advice for programmers to standard error at any look outside the
// working folder. So links are followed here, a name at a time, before a file is touched.
part of sheet_file

// Linux takes more links than this for a loop.
const max_links = 40

pub data LeadsOut {}

pub LeadsOut is Shown {
  fn text(self) -> LogLine { "a link leads out of the working folder" }
}

// `folder` is the working folder, and `place` is where the walk has got to. Each is a list of names
// from the root down, and none of those is a link.
type Walk {
  folder: List<Text>,
  place: List<Text>,
  links_followed: Int = 0,
  was_led_out: Bool = false,
}

// Returns a path to read and save the file that this one leads to, which needn't exist. A path may
// leave the working folder by itself, but not by a link.
pub fn follow_links(path: Path) -> Path {
  // A working folder that has been removed has no links, and a sheet elsewhere can still be saved.
  here = io.real_path(".") catch io.Error { reason: :missing, .. } { return path }
  folder = here.split('/').filter(name => not name.is_empty()).map(name => "{name}")
  var walk = Walk { folder, place: folder }

  // A name that was typed or listed starts with ./, and the library follows any other path's links.
  needs_target = path.display().starts_with("./")
  walk.go(path.display()) catch e {
    if needs_target { fail io.error(path, e.reason) }
    return path
  }

  // A path such as $PWD/a.marble can reach the working folder by a name that the walk doesn't know.
  if not walk.is_inside() and not walk.was_led_out and name_of_link_here(path) is some(name) {
    walk.go("{here}/{name}")
  }

  if walk.was_led_out and not walk.is_inside() { fail LeadsOut {} }
  if needs_target and walk.links_followed > 0 { walk.path() else path } else { path }
}

// Returns a path's last name, if that's a link in the working folder.
fn name_of_link_here(path: Path) -> Text? {
  name = system.decode_file_name((try path.name()).bytes)
  found = try io.stat_no_follow(path)
  if found.kind is :link and io.stat_no_follow(file_names.path_of(name)) == found {
    name
  } else {
    none
  }
}

fn Walk.is_inside(self) -> Bool { is_within(@place, @folder) }

// Returns none unless the walk is below the working folder.
fn Walk.path(self) -> Path? {
  if not @is_inside() { return none }
  here: Path = "."
  here.inside(@place[@folder.size..].join("/"))
}

fn is_within(place: [Text], folder: [Text]) -> Bool { place.first_items(folder.size) == folder }

// The folders above the working one are known to be folders, so a route can come back through them.
// Anywhere else outside, the walk stops.
fn Walk.go(edit self, route: Str) {
  if route.starts_with("/") { @place.clear() }
  for name in route.split('/') {
    if not @is_inside() and not is_within(@folder, @place) { return }
    if @path() is some(path) {
      found = io.stat_no_follow(path) else fail io.error(path, :missing)
      if found.kind is not :folder { fail io.error(path, :not_folder) }
    }

    match name {
      "" | "." => {}
      ".." => _ = @place.pop()
      else => @enter(name)
    }
  }
}

fn Walk.enter(edit self, name: Str) {
  @place.push(name)
  path = @path() else return
  if io.stat_no_follow(path)?.kind is not some(:link) { return }
  if @links_followed == max_links { fail io.error(path, :invalid) }

  @links_followed += 1
  _ = @place.pop()
  @go(system.decode_file_name(file_details.link_target(path)))
  if not @is_inside() { @was_led_out = true }
}
