// Saves a city's exposure as files.
import cores
import io
import ./bands
import ./exposure { Exposure }
import ./grid { Frame }
import ./grid_writing { Spellings, no_data }
import ./levels { Decibels }
import ./mixing

pub table MapFile | file_name: Str {
  level_grid      | "level.asc"
  band_grid       | "band.asc"
  loudest_grid    | "loudest.asc"
}

pub fn MapFile.path(self, folder: Path) -> Path { "{folder}/{@file_name}" }

// Each file is replaced whole or not at all.
pub fn save_all(folder: Path, found: Exposure, frame: Frame) {
  io.make_folders(folder)
  _ = cores.map(MapFile.all, file => {
    io.save_with(file.path(folder), add => write(file, found, frame, add))
  })
}

fn write<E>(file: MapFile, found: Exposure, frame: Frame, add: fn([u8]) fails E) {
  match file {
    :level_grid => grid_writing.write(frame, level_spellings(), at => found.levels[at], add)
    :band_grid =>
      grid_writing.write(frame, label_spellings(bands.no_band), at => found.bands[at], add)
    :loudest_grid =>
      grid_writing.write(frame, label_spellings(mixing.no_source), at => found.loudest[at], add)
  }
}

fn level_spellings() -> Spellings {
  Spellings(levels.silence, levels.gap, level => {
    if level == levels.gap { no_data } else { Decibels.units(level).text() }
  })
}

// People count bands and sources from 1.
fn label_spellings(unknown: u8) -> Spellings {
  Spellings(0, 255, label => if label == unknown { no_data } else { "{label + 1}" })
}
