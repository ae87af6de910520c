// A study's grids, whatever their kind, as pieces that can be read one at a time.
import ./bands { Residents }
import ./grid { Frame, GridFile, InPieces }
import ./heads { Gathering }
import ./levels { Level }
import ./mixing { Period, Source, Weights }
import ./rules { AreaRule, LevelRule, ResidentRule }
import ./runs { Runs }

pub type Kind = residents | levels(Source, Period, LevelRule) | area(name: Text)

// Whether two grids would be for the same thing.
pub fn Kind.clashes(self, other: Kind) -> Bool {
  match self {
    :residents => other is :residents
    :levels(source, period, _) =>
      other is :levels(its_source, its_period, _) and its_source == source and its_period == period
    :area(name) => other is :area(its_name) and its_name == name
  }
}

pub type Cells = residents(Runs<Residents>) | levels(Runs<Level>) | area(Runs<u8>)

pub fn resident_runs(cells: Cells) -> read Runs<Residents>? {
  :residents(runs) = cells else return none
  runs
}

pub fn level_runs(cells: Cells) -> read Runs<Level>? {
  :levels(runs) = cells else return none
  runs
}

pub fn area_runs(cells: Cells) -> read Runs<u8>? {
  :area(runs) = cells else return none
  runs
}

// Stripes on different cores may share a piece.
pub type Piece = Frozen<Cells>

pub spec fn values(cells: Cells) -> [Int] {
  match cells {
    :residents(runs) => runs.cells
    :levels(runs) => runs.cells
    :area(runs) => runs.cells
  }
}

// The values of some pieces, one after another.
pub spec fn joined(pieces: [Piece]) -> [Int] { pieces.flat_map(piece => values(piece)) }

pub proof fn joined_splits(pieces: [Piece], at: Int) {
  require 0 <= at <= pieces.size

  claim joined(pieces) == joined(pieces[..at]) + joined(pieces[at..])
  claim at == pieces.size or joined(pieces[..at + 1]) == joined(pieces[..at]) + values(pieces[at])
}

// Like `joined`, for just the kind of piece that `runs_of` picks, and in that kind's own type.
pub spec fn joined_as<T: Plain + Equal>(
  pieces: [Piece],
  runs_of: fn(Cells) -> read Runs<T>?,
) -> [T] {
  pieces.flat_map(piece => cells_in(runs_of(piece)))
}

spec fn cells_in<T: Plain + Equal>(found: read Runs<T>?) -> [T] {
  if found is some(runs) { runs.cells } else { [] }
}

// `joined_as` agrees with `joined` if the pieces are all of the kind that it picks.
pub proof fn joined_as_agrees(pieces: [Piece]) {
  claim (any piece in pieces { resident_runs(piece) is none })
    or joined_as(pieces, resident_runs) == joined(pieces)
  claim (any piece in pieces { level_runs(piece) is none })
    or joined_as(pieces, level_runs) == joined(pieces)
  claim (any piece in pieces { area_runs(piece) is none })
    or joined_as(pieces, area_runs) == joined(pieces)

  if pieces.size > 0 { joined_as_agrees(pieces[..pieces.size - 1]) }
}

pub fn size_of(cells: Cells) -> Size {
  claim result == values(cells).size

  match cells {
    :residents(runs) => runs.size
    :levels(runs) => runs.size
    :area(runs) => runs.size
  }
}

// In millionths.
pub fn residents_of(cells: Cells) -> i128 {
  if cells is :residents(runs) {
    runs.total(some_cells => bands.all_residents(some_cells))
  } else {
    0
  }
}

type Store = on_disk(GridFile) | in_memory(List<Piece>)

pub type Layer { pub readonly kind: Kind, pub readonly frame: Frame, store: Store }

// The residents come first, and no two grids are for the same thing.
pub type Layers {
  pub readonly all: List<Layer>,
  pub readonly frame: Frame,
  pub readonly weights: Weights,
}
  where all.size > 0 and all[0].kind is :residents,
    every j in 0..all.size {
      every i in 0..j { not all[i].kind.clashes(all[j].kind) }
    }
  // Every grid covers the same ground as the residents'.
  claim identical(@frame, @all[0].frame) and have_same_ground(@all)

pub spec fn have_same_ground(all: [Layer]) -> Bool {
  every at in 1..all.size { all[0].frame.matches(all[at].frame) }
}

pub fn Layers.new(take all: List<Layer>, weights: Weights) -> Layers {
  proved require have_same_ground(all)

  Layers { frame: all[0].frame, all, weights }
}

// Reads only the header for now.
pub fn Layer.open(path: Path, kind: Kind, piece_size: Size = grid.usual_piece_size) -> Layer {
  file = GridFile.open(path, piece_size)
  Layer { kind, frame: file.frame(), store: :on_disk(file) }
}

// Reads and checks the whole grid.
pub fn Layer.load(path: Path, kind: Kind) -> Layer {
  match kind {
    :residents => in_memory(kind, grid.read_file(path, ResidentRule {}), runs => :residents(runs))
    :levels(_, _, rule) => in_memory(kind, grid.read_file(path, rule), runs => :levels(runs))
    :area(_) => in_memory(kind, grid.read_file(path, AreaRule {}), runs => :area(runs))
  }
}

fn in_memory<T: Plain + Equal>(
  kind: Kind,
  take found: InPieces<T>,
  wrap: fn(take Runs<T>) -> Cells,
) -> Layer {
  var pieces = List<Piece>()
  for runs in take found.pieces { pieces.push(Frozen.of(wrap(runs))) }
  if pieces.sum(piece => residents_of(piece)) > bands.max_residents {
    fail grid.Invalid { message: "it has more than 1,000,000,000,000 residents in all" }
  }

  Layer { kind, frame: found.frame, store: :in_memory(pieces) }
}

pub fn Layer.piece_count(self) -> Size {
  match @store {
    :on_disk(file) => file.piece_count()
    :in_memory(pieces) => pieces.size
  }
}

pub fn Layer.has_changed(self) -> Bool { @store is :on_disk(file) and file.has_changed() }

pub fn Layer.piece(self, index: Size, gathering: Gathering, edit buffer: List<u8>) -> Piece {
  match @store {
    :in_memory(pieces) => pieces[index]
    :on_disk(file) => Frozen.of<Cells>(match @kind {
      :residents => :residents(file.read_piece(index, ResidentRule {}, gathering, edit buffer))
      :levels(_, _, rule) => :levels(file.read_piece(index, rule, gathering, edit buffer))
      :area(_) => :area(file.read_piece(index, AreaRule {}, gathering, edit buffer))
    })
  }
}
