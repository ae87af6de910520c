// Saves a city's exposure as files.
import cores
import io
import ./bands { Edges }
import ./exposure { Exposure }
import ./grid { Frame }
import ./grid_writing { Spellings, no_data }
import ./levels { Decibels }
import ./mixing
import ./pictures
import ./png

pub table MapFile | file_name: Str {
  level_grid      | "level.asc"
  band_grid       | "band.asc"
  loudest_grid    | "loudest.asc"
  band_picture    | "band.png"
  loudest_picture | "loudest.png"
  page            | "maps.html"
}

pub fn MapFile.path(self, folder: Path) -> Path { "{folder}/{@file_name}" }

// What the maps need to know besides the exposure itself.
pub data Layout { title: Text, frame: Frame, edges: Edges }

// Each file is replaced whole or not at all, and runs that share a folder take turns.
pub fn save_all(folder: Path, found: Exposure, layout: Layout) {
  io.make_folders(folder)
  _lock = io.lock("{folder}/")
  _ = cores.map(MapFile.all, file => {
    io.save_with(file.path(folder), add => write(file, found, layout, add))
  })
}

fn write<E>(file: MapFile, found: Exposure, layout: Layout, add: fn([u8]) fails E) {
  (frame, edges) = (layout.frame, layout.edges)
  match file {
    :level_grid => grid_writing.write(frame, level_spellings(), at => found.levels[at], add)
    :band_grid => write_labels(frame, found.bands, bands.no_band, add)
    :loudest_grid => write_labels(frame, found.loudest, mixing.no_source, add)
    :band_picture => add(picture(found.bands, frame, pictures.band_palette(edges)))
    :loudest_picture => add(picture(found.loudest, frame, pictures.source_palette()))
    :page => {
      (by_band, by_source) = (MapFile.band_picture.file_name, MapFile.loudest_picture.file_name)
      add(pictures.page(layout.title, found.tally, edges, by_band, by_source).text())
    }
  }
}

fn picture(pixels: [u8], frame: Frame, palette: [png.Color]) -> List<u8> {
  var encoder = png.Encoder(frame.columns, frame.rows, palette)
  var buffer = List<u8>()
  var file = List<u8>()
  encoder.add(png.Strip(pixels, frame.columns, edit buffer))
  for png.Patch { at, bytes } in encoder.finish() {
    file.grow_to(at + bytes.size, 0)
    file[at..at + bytes.size].copy_from(bytes)
  }

  file
}

fn level_spellings() -> Spellings {
  Spellings(levels.silence, levels.gap, level => {
    if level == levels.gap { no_data } else { Decibels.units(level).text() }
  })
}

// People count bands and sources from 1.
fn write_labels<E>(frame: Frame, labels: [u8], unknown: u8, add: fn([u8]) fails E) {
  spellings = Spellings(0, 255, label => if label == unknown { no_data } else { "{label + 1}" })
  grid_writing.write(frame, spellings, at => labels[at], add)
}
