// Works out a city's exposure and saves it as files, a stripe at a time.
import tasks
import ./bands { Edges }
import ./census { Census, Labels }
import ./drafts { Draft }
import ./grid_writing { Lines }
import ./layers { Layers }
import ./pictures
import ./png { Encoder, Patch, Strip }
import ./quieting { Measure }
import ./sweep
import ./tiles { Tile }

pub table MapFile | file_name: Str {
  level_grid      | "level.asc"
  band_grid       | "band.asc"
  loudest_grid    | "loudest.asc"
  band_picture    | "band.png"
  loudest_picture | "loudest.png"
  page            | "maps.html"
}

pub fn MapFile.path(self, folder: Path) -> Path { "{folder}/{@file_name}" }

// What to map, besides the grids themselves.
pub data Request { title: Text, measures: List<Measure>, edges: Edges }

pub fn save_all(folder: Path, layers: Layers, request: Request) -> Census {
  drafts.save_all(
    folder,
    MapFile.all.map(file => file.file_name),
    files => write_all(files, layers, request),
  )
}

const grid_files: [MapFile; 3] = [:level_grid, :band_grid, :loudest_grid]
const picture_files: [MapFile; 2] = [:band_picture, :loudest_picture]

// `files` has a draft for each MapFile.
fn write_all(files: [Draft], layers: Layers, request: Request) -> Census {
  claim if succeeds {
    identical(result.layers, layers)
      and result.measures == request.measures
      and result.edges == request.edges
  }

  (frame, edges) = (layers.frame, request.edges)
  header = grid_writing.header(frame)
  for file in grid_files { files[Int(file)].write_at(0, header) }
  palettes = [pictures.band_palette(edges), pictures.source_palette()]
  encoders = palettes.map(palette => Encoder(frame.columns, frame.rows, palette))
  turn_ended = tasks.Notify.new()
  with Ends = FileEnds { grid_sizes: [header.size; 3], encoders } {
    parts = sweep.each_stripe(
      layers,
      Mapper(layers),
      part => census.is_right(part, layers, request.measures, edges),
      (edit mapper, stripe) => {
        part = census.survey_stripe(
          stripe,
          layers,
          request.measures,
          edges,
          edit mapper.tile,
          edit mapper.found,
        )
        mapper.write(files, stripe.index, frame.columns, turn_ended)
        _ = tasks.yield_now()
        part
      },
    )

    for (file, patch) in Ends.finish_pictures() { files[Int(file)].write_at(patch.at, patch.bytes) }
    counted = Census(parts, layers, request.measures, edges)
    (by_band, by_source) = (MapFile.band_picture.file_name, MapFile.loudest_picture.file_name)
    page = pictures.page(request.title, counted.tally, edges, by_band, by_source)
    files[Int(MapFile.page)].write_at(0, page.text())
    counted
  }
}

// One core's room for the stripe that it's on.
type Mapper { tile: Tile, found: Labels = Labels {}, lines: [Lines; 3], buffer: List<u8> = [] }

fn Mapper.new(layers: Layers) -> Mapper {
  Mapper { tile: Tile.empty(layers), lines: [Lines(), Lines(), Lines()] }
}

fn Mapper.write(edit self, files: [Draft], stripe: Size, columns: Size, turn_ended: tasks.Notify) {
  @lines[0].set_levels(@found.levels, columns)
  @lines[1].set_labels(@found.bands, columns)
  @lines[2].set_labels(@found.loudest, columns)
  strips = [
    Strip(@found.bands, columns, edit @buffer),
    Strip(@found.loudest, columns, edit @buffer),
  ]

  // A stripe's place in the files is only known once those before it have been spelled out.
  if not turn_ended.wait_until(() => Ends.is_next(stripe)) { fail files[0].canceled() }
  (starts, patches) = Ends.extend([@lines[0].size, @lines[1].size, @lines[2].size], strips)
  turn_ended.wake_all()
  for at, file in grid_files { files[Int(file)].write_at(starts[at], @lines[at].bytes()) }
  for (file, patch) in patches { files[Int(file)].write_at(patch.at, patch.bytes) }
}

locked port Ends = FileEnds

port type FileEnds { stripes: Size = 0, grid_sizes: [Size; 3], encoders: List<Encoder> }

pub fn FileEnds.is_next(self, stripe: Size) -> Bool { stripe == @stripes }

// A picture's bytes are held until there are this many.
const least_write = 32 * 1024

// Returns where the next stripe's lines start in each grid, and anything to write to the pictures.
pub fn FileEnds.extend(
  edit self,
  sizes: [Size; 3],
  strips: [Strip; 2],
) -> ([Size; 3], List<(MapFile, Patch)>) {
  starts = @grid_sizes
  for at, size in sizes { @grid_sizes[at] += size }
  var patches = List<(MapFile, Patch)>()
  for at, edit encoder in @encoders {
    encoder.add(strips[at])
    if encoder.ready.size >= least_write { patches.push((picture_files[at], encoder.take_ready())) }
  }

  @stripes += 1
  (starts, patches)
}

pub fn FileEnds.finish_pictures(edit self) -> List<(MapFile, Patch)> {
  var patches = List<(MapFile, Patch)>()
  for at, edit encoder in @encoders {
    for patch in encoder.finish() { patches.push((picture_files[at], patch)) }
  }

  patches
}
