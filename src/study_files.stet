// Finds a study's files by their names, and keeps the maps off them.
//
// No map may replace a file of the mapped study, or of a study in the output folder. Nor may one
// land where such a file is missing, since a later run would read the map as that grid.
//
// A name is followed in three ways, for three purposes:
// - `path_of` gives the path to open. It goes by the spelling alone, and leaves the links to the
//   system, which won't let one lead out of the folder.
// - `check_name` looks at every name of the study that's being run, even one that won't be opened.
//   So it lets a file be missing, but refuses a link to nothing, which a map might bring to life.
// - `place_of` says where a map mustn't go. It also gets the names of the study in the output
//   folder, which aren't checked, since that study's mistakes shouldn't stop this run. So it
//   refuses nothing, and follows what the other two won't: a `..`, and a last link to nothing.
import file_details
import io
import system
import ./maps { MapFile }
import ./mistakes { BadInput, BadOption, unreadable }
import ./study { Study }

// Reads the study that's being run, and checks all of its names.
pub fn read_study(folder: Path) -> Study {
  text = io.read(path_of(folder, study.file_name)) catch io.Error(e) {
    fail unreadable(study.file_name, e)
  }

  plan = study.parse(text) catch e { fail BadInput { message: "{study.file_name}: {e}" } }
  for name in plan.file_names() { check_name(folder, name) }
  plan
}

pub fn path_of(folder: Path, name: Str) -> Path {
  folder.resolve_inside(name) catch _ { fail outside(name) }
}

fn check_name(folder: Path, name: Str) {
  // This reads the name as `path_of` does, but as text, which can be taken a step at a time.
  relative = folder.relative_path_of(name) catch _ { fail outside(name) }
  found = find_link_to_nothing(folder, relative) catch io.Error(e) { fail unreadable(name, e) }
  link = found else return
  culprit: Text = if link == relative { "it's" } else { "{link} is" }
  fail BadInput { message: "{name}: {culprit} a link to nothing" }
}

fn outside(name: Str) -> BadInput {
  BadInput { message: "{name}: it must be a path inside the study's folder" }
}

// The start of a relative path, or all of it, that's a link to nothing.
fn find_link_to_nothing(folder: Path, relative: Str) -> Text? {
  path = try folder.inside(relative)
  if io.stat(path) is not none { return none }
  if io.exists(path) { return relative }
  find_link_to_nothing(folder, try parent_of(relative))
}

fn parent_of(relative: Str) -> Str? {
  (parent, some(_)) = relative.cut_last('/') else return none
  parent
}

// Fails if maps in `out` would harm the study in `folder`, or one that's in `out` itself.
pub fn refuse_to_overwrite_inputs(folder: Path, plan: Study, out: Path) {
  // Both the mapped study and any in the output folder are checked.
  claim if succeeds {
    name_in_the_way(folder, plan, out) returned none and any find_study(searched) returned found {
      searched == out
        and if found is some(its_plan) { name_in_the_way(out, its_plan, out) returned none }
    }
  }

  if name_in_the_way(folder, plan, out) is some(name) {
    fail BadOption { message: "--out would overwrite the study's {name}" }
  }

  // One that can't be read might be valid, and there's no telling which files it names.
  other = find_study(out) catch io.Error(e) {
    fail BadOption { message: "--out has a {study.file_name} that can't be read: {e.reason}" }
  }

  if other is some(its_plan) and name_in_the_way(out, its_plan, out) is some(name) {
    fail BadOption { message: "--out would overwrite {name}, of the study in that folder" }
  }
}

// Returns none unless the folder has a valid study.json. The names in it aren't checked.
fn find_study(folder: Path) -> Study? {
  path: Path = "{folder}/{study.file_name}"
  found = try (io.stat(path) catch io.Error { reason: :invalid, .. } { none })
  if found.kind is not :file { return none }
  text = io.read(path)
  study.parse(text) catch _ { none }
}

// The first of a study's files that a map would replace, or take the place of.
fn name_in_the_way(folder: Path, plan: Study, out: Path) -> Text? {
  old_maps = MapFile.all.filter_map(file => io.stat(file.path(out)))
  for name in plan.file_names() {
    input = place_of(folder, name) else continue
    is_a_map = if io.stat(input) is some(found) {
      old_maps.any(old_map => old_map.is_same_file(found))
    } else {
      MapFile.all.any(file => would_be_at(input, file.path(out)))
    }

    if is_a_map { return name }
  }

  none
}

// A missing file can only be known by its path. That counts as at a map if it's below one, too.
fn would_be_at(missing: Path, place: Path) -> Bool {
  io.is_within(missing, place) catch io.Error { reason: :not_folder, .. } { false }
}

// Where the file with this name is, or where a new file would be found by it. Returns none if the
// name leaves the folder, or can't be followed.
fn place_of(folder: Path, name: Str) -> Path? {
  follow(folder, name) catch io.Error { reason: :denied | :invalid | :missing | :not_folder, .. } {
    none
  }
}

// The system follows any link that leads somewhere. But if a.asc is a link to a missing band.asc,
// the place to protect is band.asc, and only the link's own text says so.
fn follow(folder: Path, name: Str) -> Path? {
  relative = without_dots(folder, name)
  path = try folder.inside(relative)
  is_link_to_nothing = find_link_to_nothing(folder, relative) == relative
  if is_link_to_nothing { follow(folder, target_name(path, relative)) } else { path }
}

// The name as a relative path with no `.` or `..`. The spelling usually settles that, but only the
// disk can say where a `..` leads, since the step before it may be a link.
fn without_dots(folder: Path, name: Str) -> Text {
  folder.relative_path_of(name) catch _ {
    file_details.resolve_inside_text(folder, name, :keep_link)
  }
}

// What a link leads to, as a study would name it. `relative` is the link's own name in the study.
fn target_name(link: Path, relative: Str) -> Text {
  target = system.decode_file_name(file_details.link_target(link))
  parent = parent_of(relative) else return target
  if target.starts_with("/") { target } else { "{parent}/{target}" }
}
