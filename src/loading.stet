// Reads a study and its grids from their folder.
import cores
import file_details
import io
import system
import unix
import ./grid { Unusual }
import ./layers { Kind, Layer, Layers }
import ./mixing { ByPeriod, Period, Source, Weights }
import ./ranking { Proposal }
import ./rules { LevelRule }
import ./study { Study }

// The message begins with the name of the file that's at fault.
pub data BadInput { message: Text }

pub fn read_study(folder: Path) -> Study {
  text = io.read(path_of(folder, study.file_name)) catch io.Error(e) {
    fail unreadable(study.file_name, e)
  }

  plan = study.parse(text) catch e { fail BadInput { message: "{study.file_name}: {e}" } }
  for name in plan.file_names() { check_name(folder, name) }
  plan
}

// A file may be missing until it's needed. But it has to be known where its name leads, to keep the
// maps away from there.
fn check_name(folder: Path, name: Str) {
  relative = folder.relative_path_of(name) catch _ { fail outside(name) }
  found = link_to_nothing(folder, relative) catch io.Error(e) { fail unreadable(name, e) }
  link = found else return
  culprit: Text = if link == relative { "it's" } else { "{link} is" }
  fail BadInput { message: "{name}: {culprit} a link to nothing" }
}

// The start of a relative path, or all of it, that's a link to nothing.
fn link_to_nothing(folder: Path, relative: Str) -> Text? {
  path = try folder.inside(relative)
  if io.stat(path) is not none { return none }
  if io.exists(path) { return relative }
  (parent, some(_)) = relative.cut_last('/') else return none
  link_to_nothing(folder, parent)
}

// Returns none unless the folder has a valid study.json. The names in it aren't checked.
pub fn find_study(folder: Path) -> Study? {
  path: Path = "{folder}/{study.file_name}"
  found = try (io.stat(path) catch io.Error { reason: :invalid, .. } { none })
  if found.kind is not :file { return none }
  text = io.read(path)
  study.parse(text) catch _ { none }
}

// Where the file with this name is, or where making one would give the name something to lead to.
// Returns none if the name leaves the folder, or can't be followed.
pub fn place_of(folder: Path, name: Str) -> Path? {
  {
    relative = folder.relative_path_of(name) catch _ {
      file_details.resolve_inside_text(folder, name, :keep_link)
    }

    path = try folder.inside(relative)
    if link_to_nothing(folder, relative) != relative { return path }
    target = system.decode_file_name(file_details.link_target(path))
    if relative.cut_last('/') is (parent, some(_)) and not target.starts_with("/") {
      return place_of(folder, "{parent}/{target}")
    }

    place_of(folder, target)
  } catch io.Error { reason: :denied | :invalid | :missing | :not_folder, .. } {
    none
  }
}

data Wanted { name: Text, kind: Kind }

// Calls `work` with the study's grids and the proposals' areas, to read from the disk as it goes.
// If anything about them is unusual or wrong, they're loaded one at a time, which finds the first
// mistake. If there's none, `work` then starts again.
pub fn with_layers<T: Owned>(
  folder: Path,
  plan: Study,
  proposals: [Proposal],
  work: fn(Layers) -> T fails Unusual | io.Error,
) -> T {
  area_names = Set.of(study.area_names(proposals)).keys()
  wanted = wanted_grids(plan, area_names)
  weights = Weights(plan.hours, plan.penalties_db)
  {
    on_disk = Layers(open_all(folder, wanted), weights)
    return work(on_disk)
  } catch e {
    match e {
      Unusual(_) => {}
      BadInput(bad) => fail bad

      // A mistake in the study is reported ahead of a failure to write its maps.
      io.Error(error) => {
        _ = load_all(folder, wanted)
        fail error
      }
    }
  }

  loaded = Layers(load_all(folder, wanted), weights)
  work(loaded) catch Unusual(_) { panic("grids that were loaded have been checked") }
}

// The residents come first, and every other grid has to cover the same ground.
fn wanted_grids(plan: Study, area_names: [Text]) -> List<Wanted> {
  var wanted: List<Wanted> = [Wanted { name: plan.residents, kind: :residents }]
  for source in Source.all {
    files = plan.sources.get(source) else continue
    names = ByPeriod { day: files.day, evening: files.evening, night: files.night }
    for period in Period.all {
      kind = Kind.levels(source, period, LevelRule(files.gaps_db))
      wanted.push(Wanted { name: names.at(period), kind })
    }
  }

  wanted + area_names.map(name => Wanted { name, kind: :area(name) })
}

// Some of the files that may be open are left for the maps, and for each core's own needs.
fn max_open_grids() -> Int {
  limit = if Process.resource_limit(:files) is :ok(soft, _) { soft } else { 256 }
  limit - 32 - 4 * cores.count()
}

fn open_all(folder: Path, wanted: [Wanted]) -> List<Layer> {
  claim if succeeds { layers.have_same_ground(result) }

  if wanted.size > max_open_grids() { fail Unusual {} }
  all = wanted.map(it => Layer.open(path_of(folder, it.name), it.kind)) catch io.Error(_) {
    fail Unusual {}
  }

  if not all[1..].all(layer => all[0].frame.matches(layer.frame)) { fail Unusual {} }
  all
}

fn load_all(folder: Path, wanted: [Wanted]) -> List<Layer> {
  claim if succeeds { layers.have_same_ground(result) }

  var all = List<Layer>()
  for Wanted { name, kind } in wanted {
    path = path_of(folder, name)
    layer = Layer.load(path, kind) catch e {
      match e {
        io.Error(error) => fail unreadable(name, error)
        grid.Invalid(invalid) => fail BadInput { message: "{name}: {invalid.message}" }
      }
    }

    if all.first() is some(first) and not first.frame.matches(layer.frame) {
      fail BadInput {
        message: "{name}: it has {layer.frame.describe()}, but the residents' grid has {first.frame.describe()}",
      }
    }

    all.push(layer)
  }

  all
}

fn path_of(folder: Path, name: Str) -> Path {
  folder.resolve_inside(name) catch _ { fail outside(name) }
}

fn outside(name: Str) -> BadInput {
  BadInput { message: "{name}: it must be a path inside the study's folder" }
}

fn unreadable(name: Str, error: io.Error) -> BadInput {
  BadInput { message: "{name}: {error.reason}" }
}
