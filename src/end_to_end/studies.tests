// Studies for the tests in this folder. A test takes one from the end of this file and changes its
// fields, or makes its own.
//
// These types spell out study.json apart from the program's own, and allow what it has to refuse.
// A field that's none is left out.
import json { Json }

// `grids` has the text of each grid, by its name in the folder.
pub data Study {
  folder: Text = "study",
  grids: Map<Text, Text> = Map(),
  residents: Text = "residents.asc",
  sources: Map<Text, Source>,
  penalties_db: ByPeriod = ByPeriod { day: 0, evening: 0, night: 0 },
  bands_db: List<F64>? = none,
  proposals: List<Proposal> = [],
}

pub Study is Json {
  skip folder
  skip grids
}

pub data ByPeriod { day: F64, evening: F64, night: F64 }
pub data Source { day: Text, evening: Text, night: Text, gaps_db: F64? = none }
pub data Proposal { name: Text, cost: Int? = none, group: Text? = none, measures: List<Measure> }

// A `target_db` of `some(none)` is written as null.
pub data Measure {
  source: Text = "road",
  reduction_db: F64? = none,
  target_db: F64?? = none,
  periods: List<Text>? = none,
  area: Text? = none,
}

// Each file's path and text.
pub fn Study.files(self) -> List<(Text, Text)> {
  var all: List<(Text, Text)> = [("{@folder}/study.json", json.encode(self))]
  for name, text in @grids { all.push(("{@folder}/{name}", text)) }
  all
}

// The header of a grid with three columns and two rows.
pub const header =
  "ncols 3\nnrows 2\nxllcorner 1000\nyllcorner 2000.5\ncellsize 10\nNODATA_value -9999\n"

const usual_penalties = ByPeriod { day: 0, evening: 5, night: 10 }

// Six cells with a road and a railway. Each evening is 5 dB below its day and each night 10, so a
// source's daily level is its day's.
pub fn town() -> Study {
  Study {
    folder: "town",
    grids: Map.of_pairs<Text, Text>([
      ("residents.asc", header + "1 20 300\n4000.25 50000 -9999\n"),
      ("south.asc", header + "0 -9999 0\n1 1 1\n"),
      ("road/d.asc", header + "40 55 60\n50 80 75\n"),
      ("road/e.asc", header + "35 50 55\n45 75 70\n"),
      ("road/n.asc", header + "30 45 50\n40 70 65\n"),
      ("rail/d.asc", header + "10 10 60\n60 10 10\n"),
      ("rail/e.asc", header + "5 5 55\n55 5 5\n"),
      ("rail/n.asc", header + "0 0 50\n50 -9999 0\n"),
    ]),
    sources: Map.of_pairs<Text, Source>([
      ("road", Source { day: "road/d.asc", evening: "road/e.asc", night: "road/n.asc" }),
      ("rail", Source { day: "rail/d.asc", evening: "rail/e.asc", night: "rail/n.asc" }),
    ]),
    penalties_db: usual_penalties,
    bands_db: [55, 62.5, 70],
    proposals: [
      Proposal { name: "Nothing", measures: [] },
      Proposal { name: "Paving", measures: [Measure { reduction_db: 3 }] },
      Proposal { name: "Curfew", measures: [Measure { reduction_db: 9, periods: ["night"] }] },
      Proposal {
        name: "Barrier",
        measures: [Measure { source: "rail", reduction_db: 10, area: "south.asc" }],
      },
    ],
  }
}
