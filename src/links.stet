// Where a path's links lead. The file library won't save through a link whose name was typed or
// listed, and the runtime writes advice for programmers to standard error at any look outside the
// working folder. So links are followed here, a name at a time, before a file is touched.
import file_details
import io
import system { FsError }
import ./file_names

// Linux takes more links than this for a loop.
const max_links = 40

pub data LeadsOut {}

pub LeadsOut is Shown {
  fn text(self) -> LogLine { "a link leads out of the working folder" }
}

pub type Destination =
  // There's no better path to use than the one that was given.
  | as_given
  // Links lead to this file in the working folder, which needn't exist.
  | target(Path)
  // A path may leave the working folder by itself, but this one is taken out by a link.
  | led_out
  // A folder on the way can't be entered, or the links go round in a loop.
  | blocked(FsError)

// Returns a path to read and save the file that this one leads to.
pub fn follow(path: Path) -> Path {
  match destination_of(path) {
    :led_out => fail LeadsOut {}
    :target(file) if file_names.is_confined(path) => file
    :blocked(reason) if file_names.is_confined(path) => fail io.error(path, reason)
    // The library follows any other path's links itself, and reports what's in their way.
    :target(_) | :blocked(_) | :as_given => path
  }
}

pub fn destination_of(path: Path) -> Destination {
  // A working folder that has been removed has no links, and a sheet elsewhere can still be saved.
  folder = working_folder() else return :as_given
  var walk = Walk { folder, place: folder }
  walk.go(path.display()) catch e { return :blocked(e.reason) }
  walk.come_back_by_alias(path)
  walk.destination()
}

// Returns the names from the root down to the working folder, or none if that has been removed.
fn working_folder() -> List<Text>? {
  here = io.real_path(".") catch io.Error { reason: :missing, .. } { return none }
  here.split('/').filter(name => not name.is_empty()).map(name => "{name}")
}

// `folder` is the working folder, and `place` is where the walk has got to. Each is a list of names
// from the root down, and none of those is a link.
type Walk {
  folder: List<Text>,
  place: List<Text>,
  links_followed: Int = 0,
  was_led_out: Bool = false,
}

fn Walk.destination(self) -> Destination {
  if @was_led_out and not @is_inside() { return :led_out }
  if @links_followed > 0 and @path() is some(file) { :target(file) } else { :as_given }
}

fn Walk.is_inside(self) -> Bool { is_within(@place, @folder) }

// Returns none unless the walk is below the working folder.
fn Walk.path(self) -> Path? {
  if not @is_inside() { return none }
  here: Path = "."
  here.inside(@place[@folder.size..].join("/"))
}

fn is_within(place: [Text], folder: [Text]) -> Bool { place.first_items(folder.size) == folder }

// The folders above the working one are known to be folders, so a route can come back through them.
// Anywhere else outside, the walk stops.
fn Walk.go(edit self, route: Str) {
  if route.starts_with("/") { @place.clear() }
  for name in route.split('/') {
    if not @is_inside() and not is_within(@folder, @place) { return }
    if @path() is some(path) {
      found = io.stat_no_follow(path) else fail io.error(path, :missing)
      if found.kind is not :folder { fail io.error(path, :not_folder) }
    }

    match name {
      "" | "." => {}
      ".." => _ = @place.pop()
      else => @enter(name)
    }
  }
}

fn Walk.enter(edit self, name: Str) {
  @place.push(name)
  path = @path() else return
  if io.stat_no_follow(path)?.kind is not some(:link) { return }
  if @links_followed == max_links { fail io.error(path, :invalid) }

  @links_followed += 1
  _ = @place.pop()
  @go(system.decode_file_name(file_details.link_target(path)))
  if not @is_inside() { @was_led_out = true }
}

// A path such as $PWD/a.marble can reach the working folder by a link outside it, where the walk
// has stopped. If the path ends at one of the folder's own links, the walk goes on from that.
fn Walk.come_back_by_alias(edit self, path: Path) {
  if @is_inside() or @was_led_out { return }
  name = name_of_link_here(path) else return
  @place = @folder
  @enter(name)
}

// Returns a path's last name, if that's a link in the working folder.
fn name_of_link_here(path: Path) -> Text? {
  name = system.decode_file_name((try path.name()).bytes)
  found = try io.stat_no_follow(path)
  if found.kind is not :link { return none }
  if io.stat_no_follow(file_names.path_of(name)) == found { name } else { none }
}
