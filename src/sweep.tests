import io
import system { FakeDisk }
import ./layers { Kind, Layer }
import ./mixing { ByPeriod, Hours, Penalty, Weights }
import ./rules { LevelRule }
import ./tiles { Tile, Tiling }
import ./tiles

with Fs, Disk, FileInfo, FileControl = FakeDisk.new()

const header = "ncols 10 nrows 4 xllcorner 0 yllcorner 0 cellsize 1"

fn grid_text(cells: Size, word: fn(Int) -> Text) -> Text {
  "{header} {List.filled_by(cells, word).join(" ")}"
}

// Each file's pieces are cut at different cells.
fn numbered_city(area_cells: Size = 40) -> Layers {
  Fs.files["people"] = grid_text(40, cell => "{cell}").into_bytes()
  Fs.files["night"] = grid_text(40, cell => "{cell}.5").into_bytes()
  Fs.files["area"] = grid_text(area_cells, cell => "{Int(cell >= 35)}").into_bytes()
  all: List<Layer> = [
    Layer.open("people", :residents, 60),
    Layer.open("night", Kind.levels(:rail, :night, LevelRule(none)), 50),
    Layer.open("area", :area("end"), 100),
  ]

  hours = ByPeriod<Hours> { day: 12, evening: 4, night: 8 }
  weights = Weights(hours, ByPeriod<Penalty> { day: 0, evening: 0, night: 0 })
  Layers(all, weights)
}

fn anything() -> ProofOnly<Bool> { proof_only(true) }

// Each cell's stripe, residents and level, and whether it's in the area.
fn visited(layers: Layers, stripe_size: Size) -> List<(Int, Int, Int, Bool)> {
  on_cores(
    layers,
    3,
    stripe_size,
    0,
    _ => anything(),
    (edit _scratch, stripe) => {
      var cells = List<(Int, Int, Int, Bool)>()
      index = stripe.index
      var tiling = Tiling(stripe, layers), tile = Tile.empty(layers)
      while tiling.next(stripe, layers, edit tile) {
        for at, people in tile.city.residents {
          level = tile.city.sources[:rail].night[at]
          cells.push((index, Int(people), Int(level), tile.areas["end"].get(at) == 1))
        }
      }

      Part { tiling, found: cells }
    },
  ).flat_map(part => part.found)
}

test "cores that work at once visit every cell once, with all of its grids in step" {
  (city, size) = (numbered_city(), each(7, 40))
  expected =
    List.filled_by(40, cell => (cell / size, cell * 1_000_000, cell * 100 + 50, cell >= 35))
  expect visited(city, size) == expected

  // A read that fails is left for the plain reader to report.
  simulate(() => {
    found = visited(city, size) catch Unusual(_) {
      expect Disk.read_at.calls.any(call => call.result is :failed(_))
        or Disk.stat_file.calls.any(call => call.result is :failed(_))
      return
    }

    expect found == expected
  })
}

test "a grid with too few or too many cells stops every core" {
  city = numbered_city(each(20, 39, 41, 200))
  simulate(() => { expect visited(city, 7) fails Unusual {} })
}

test "a grid that's written to while it's read isn't trusted" {
  city = numbered_city()
  _ = tasks.sleep(5s)
  io.open_to_write("people").write_at(header.size + 1, "7")
  expect visited(city, 7) fails Unusual {}
}
