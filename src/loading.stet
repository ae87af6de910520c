// Opens or loads a study's grids.
import cores
import io
import unix
import ./grid { Unusual }
import ./layers { Kind, Layer, Layers }
import ./mistakes { BadInput, unreadable }
import ./mixing { ByPeriod, Period, Source, Weights }
import ./proposals { Proposal }
import ./rules { LevelRule }
import ./study { Study }
import ./study_files { path_of }

data Wanted { name: Text, kind: Kind }

// Calls `work` with the study's grids and the proposals' areas, to read from the disk as it goes.
// If anything about them is unusual or wrong, they're loaded one at a time, which finds the first
// mistake. If there's none, `work` then starts again.
pub fn with_layers<T: Owned>(
  folder: Path,
  plan: Study,
  proposals: [Proposal],
  work: fn(Layers) -> T fails Unusual | io.Error,
) -> T {
  area_names = Set.of(study.area_names(proposals)).keys()
  wanted = wanted_grids(plan, area_names)
  weights = Weights(plan.hours, plan.penalties_db)
  {
    on_disk = Layers(open_all(folder, wanted), weights)
    return work(on_disk)
  } catch e {
    match e {
      Unusual(_) => {}
      BadInput(bad) => fail bad

      // A mistake in the study is reported ahead of a failure to write its maps.
      io.Error(error) => {
        _ = load_all(folder, wanted)
        fail error
      }
    }
  }

  loaded = Layers(load_all(folder, wanted), weights)
  work(loaded) catch Unusual(_) { panic("grids that were loaded have been checked") }
}

// The residents come first, and every other grid has to cover the same ground.
fn wanted_grids(plan: Study, area_names: [Text]) -> List<Wanted> {
  var wanted: List<Wanted> = [Wanted { name: plan.residents, kind: :residents }]
  for source in Source.all {
    files = plan.sources.get(source) else continue
    names = ByPeriod { day: files.day, evening: files.evening, night: files.night }
    for period in Period.all {
      kind = Kind.levels(source, period, LevelRule(files.gaps_db))
      wanted.push(Wanted { name: names.at(period), kind })
    }
  }

  wanted + area_names.map(name => Wanted { name, kind: :area(name) })
}

// Some of the files that may be open are left for the maps, and for each core's own needs.
fn max_open_grids() -> Int {
  limit = if Process.resource_limit(:files) is :ok(soft, _) { soft } else { 256 }
  limit - 32 - 4 * cores.count()
}

fn open_all(folder: Path, wanted: [Wanted]) -> List<Layer> {
  claim if succeeds { layers.have_same_ground(result) }

  if wanted.size > max_open_grids() { fail Unusual {} }
  all = wanted.map(it => Layer.open(path_of(folder, it.name), it.kind)) catch io.Error(_) {
    fail Unusual {}
  }

  if not all[1..].all(layer => all[0].frame.matches(layer.frame)) { fail Unusual {} }
  all
}

fn load_all(folder: Path, wanted: [Wanted]) -> List<Layer> {
  claim if succeeds { layers.have_same_ground(result) }

  var all = List<Layer>()
  for Wanted { name, kind } in wanted {
    path = path_of(folder, name)
    layer = Layer.load(path, kind) catch e {
      match e {
        io.Error(error) => fail unreadable(name, error)
        grid.Invalid(invalid) => fail BadInput { message: "{name}: {invalid.message}" }
      }
    }

    if all.first() is some(first) and not first.frame.matches(layer.frame) {
      fail BadInput {
        message: "{name}: it has {layer.frame.describe()}, but the residents' grid has {first.frame.describe()}",
      }
    }

    all.push(layer)
  }

  all
}
