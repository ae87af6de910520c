// Saves a city's exposure as files.
import cores
import io
import ./bands { Edges }
import ./exposure { Exposure }
import ./grid { Frame }
import ./grid_writing { Lines }
import ./pictures
import ./png

pub table MapFile | file_name: Str {
  level_grid      | "level.asc"
  band_grid       | "band.asc"
  loudest_grid    | "loudest.asc"
  band_picture    | "band.png"
  loudest_picture | "loudest.png"
  page            | "maps.html"
}

pub fn MapFile.path(self, folder: Path) -> Path { "{folder}/{@file_name}" }

// What the maps need to know besides the exposure itself.
pub data Layout { title: Text, frame: Frame, edges: Edges }

// Each file is replaced whole or not at all, and runs that share a folder take turns.
pub fn save_all(folder: Path, found: Exposure, layout: Layout) {
  io.make_folders(folder)
  _lock = io.lock("{folder}/")
  _ = cores.map(MapFile.all, file => {
    io.save_with(file.path(folder), add => write(file, found, layout, add))
  })
}

fn write<E>(file: MapFile, found: Exposure, layout: Layout, add: fn([u8]) fails E) {
  (frame, edges) = (layout.frame, layout.edges)
  match file {
    :level_grid | :band_grid | :loudest_grid => {
      add(grid_writing.header(frame))
      var lines = Lines()
      for row in 0..frame.rows {
        if file is :level_grid {
          lines.set_levels(found.levels.chunk(row, frame.columns), frame.columns)
        } else {
          labels = if file is :band_grid { found.bands[..] } else { found.loudest[..] }
          lines.set_labels(labels.chunk(row, frame.columns), frame.columns)
        }

        add(lines.bytes())
      }
    }
    :band_picture => add(picture(found.bands, frame, pictures.band_palette(edges)))
    :loudest_picture => add(picture(found.loudest, frame, pictures.source_palette()))
    :page => {
      (by_band, by_source) = (MapFile.band_picture.file_name, MapFile.loudest_picture.file_name)
      add(pictures.page(layout.title, found.tally, edges, by_band, by_source).text())
    }
  }
}

fn picture(pixels: [u8], frame: Frame, palette: [png.Color]) -> List<u8> {
  var encoder = png.Encoder(frame.columns, frame.rows, palette)
  var buffer = List<u8>()
  var file = List<u8>()
  encoder.add(png.Strip(pixels, frame.columns, edit buffer))
  for png.Patch { at, bytes } in encoder.finish() {
    file.grow_to(at + bytes.size, 0)
    file[at..at + bytes.size].copy_from(bytes)
  }

  file
}
