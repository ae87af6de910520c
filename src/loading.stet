// Reads a study and its grids from their folder.
import io
import ./bands { Limit, People, Residents }
import ./exposure { City }
import ./grid { Frame, Grid }
import ./levels { Decibels, Level }
import ./mixing { ByPeriod, Source, Weights }
import ./quieting { Areas }
import ./ranking { Proposal }
import ./rules { AreaRule, LevelRule, ResidentRule }
import ./runs
import ./study { Study }

pub const study_name = "study.json"

// The message begins with the name of the file that's at fault.
pub data BadInput { message: Text }

pub fn read_study(folder: Path) -> Study {
  text = io.read(path_of(folder, study_name)) catch io.Error(e) { fail unreadable(study_name, e) }
  plan = study.parse(text) catch e { fail BadInput { message: "{study_name}: {e}" } }
  for name in plan.grid_names() { _ = path_of(folder, name) }
  plan
}

// Also returns the ground that the residents' grid covers, which every other grid has to match.
pub fn read_city(folder: Path, plan: Study) -> (City, Frame) {
  Grid { frame, cells } = read_grid(folder, plan.residents, ResidentRule {})
  var sources = Map<Source, ByPeriod<List<Level>>>()
  for source in Source.all {
    files = plan.sources.get(source) else continue
    sources[source] = ByPeriod {
      day: read_levels(folder, files.day, files.gaps_db, frame),
      evening: read_levels(folder, files.evening, files.gaps_db, frame),
      night: read_levels(folder, files.night, files.gaps_db, frame),
    }
  }

  (City { residents: cells, sources, weights: Weights(plan.hours, plan.penalties_db) }, frame)
}

pub fn read_areas(folder: Path, proposals: [Proposal], frame: Frame) -> Areas {
  var areas = Map<Text, List<u8>>()
  for name in study.area_names(proposals) {
    if areas.has(name) { continue }
    areas[name] = cells_covering(frame, name, read_grid(folder, name, AreaRule {}))
  }

  areas
}

fn read_levels(folder: Path, name: Str, in_gaps: Limit?, frame: Frame) -> List<Level> {
  found = read_grid(folder, name, LevelRule(in_gaps))
  cells_covering(frame, name, found)
}

fn cells_covering<T: Plain>(frame: Frame, name: Str, take found: Grid<T>) -> List<T> {
  if not frame.matches(found.frame) {
    fail BadInput {
      message: "{name}: it has {found.frame.describe()}, but the residents' grid has {frame.describe()}",
    }
  }

  found.cells
}

fn read_grid<R: grid.Rule + Plain>(folder: Path, name: Str, rule: R) -> Grid<R.Cell> {
  path = path_of(folder, name)
  found = grid.read_file(path, rule) catch e {
    match e {
      io.Error(error) => fail unreadable(name, error)
      grid.Invalid(invalid) => fail BadInput { message: "{name}: {invalid.message}" }
    }
  }

  var cells = List<R.Cell>()
  cells.reserve(found.frame.cell_count())
  for piece in found.pieces {
    var cursor = runs.Cursor()
    _ = piece.unpack(edit cursor, piece.size, edit cells)
  }

  Grid { frame: found.frame, cells }
}

pub fn path_of(folder: Path, name: Str) -> Path {
  folder.resolve_inside(name) catch _ {
    fail BadInput { message: "{name}: it must be a path inside the study's folder" }
  }
}

fn unreadable(name: Str, error: io.Error) -> BadInput {
  BadInput { message: "{name}: {error.reason}" }
}
