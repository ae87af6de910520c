// Studies for the tests in this folder. A test takes `town()`, `suburb()` or `street(…)` and
// changes its fields, or makes its own.
//
// These types spell out study.json apart from the program's own, and allow what it has to refuse.
// A field that's none is left out.
import json { Json }

// `grids` has the text of each grid, by its name in the folder.
pub data Study {
  folder: Text = "study",
  grids: Map<Text, Text> = Map(),
  residents: Text = "residents.asc",
  sources: Map<Text, Source>,
  penalties_db: ByPeriod = ByPeriod { day: 0, evening: 0, night: 0 },
  hours: ByPeriod? = none,
  bands_db: List<F64>? = none,
  proposals: List<Proposal> = [],
}

pub Study is Json {
  skip folder
  skip grids
}

pub data ByPeriod { day: F64, evening: F64, night: F64 }
pub data Source { day: Text, evening: Text, night: Text, gaps_db: F64? = none }
pub data Proposal { name: Text, cost: Int? = none, group: Text? = none, measures: List<Measure> }

// A `target_db` of `some(none)` is written as null.
pub data Measure {
  source: Text = "road",
  reduction_db: F64? = none,
  target_db: F64?? = none,
  periods: List<Text>? = none,
  area: Text? = none,
}

// Each file's path and text.
pub fn Study.files(self) -> List<(Text, Text)> {
  var all: List<(Text, Text)> = [("{@folder}/study.json", json.encode(self))]
  for name, text in @grids { all.push(("{@folder}/{name}", text)) }
  all
}

// The header of a grid with three columns and two rows.
pub const header =
  "ncols 3\nnrows 2\nxllcorner 1000\nyllcorner 2000.5\ncellsize 10\nNODATA_value -9999\n"

const usual_penalties = ByPeriod { day: 0, evening: 5, night: 10 }

// Six cells with a road and a railway. Each evening is 5 dB below its day and each night 10, so a
// source's daily level is its day's.
pub fn town() -> Study {
  Study {
    folder: "town",
    grids: Map.of_pairs<Text, Text>([
      ("residents.asc", header + "1 20 300\n4000.25 50000 -9999\n"),
      ("south.asc", header + "0 -9999 0\n1 1 1\n"),
      ("road/d.asc", header + "40 55 60\n50 80 75\n"),
      ("road/e.asc", header + "35 50 55\n45 75 70\n"),
      ("road/n.asc", header + "30 45 50\n40 70 65\n"),
      ("rail/d.asc", header + "10 10 60\n60 10 10\n"),
      ("rail/e.asc", header + "5 5 55\n55 5 5\n"),
      ("rail/n.asc", header + "0 0 50\n50 -9999 0\n"),
    ]),
    sources: Map.of_pairs<Text, Source>([
      ("road", Source { day: "road/d.asc", evening: "road/e.asc", night: "road/n.asc" }),
      ("rail", Source { day: "rail/d.asc", evening: "rail/e.asc", night: "rail/n.asc" }),
    ]),
    penalties_db: usual_penalties,
    bands_db: [55, 62.5, 70],
    proposals: [
      Proposal { name: "Nothing", measures: [] },
      Proposal { name: "Paving", measures: [Measure { reduction_db: 3 }] },
      Proposal { name: "Curfew", measures: [Measure { reduction_db: 9, periods: ["night"] }] },
      Proposal {
        name: "Barrier",
        measures: [Measure { source: "rail", reduction_db: 10, area: "south.asc" }],
      },
    ],
  }
}

// What `map` prints for that town.
pub const town_table = """
  Band  Level                 Residents
     1  below 55 dB               1.000
     2  55 to under 62.5 dB   4,020.250
     3  62.5 to under 70 dB     300.000
     4  70 dB or more             0.000
        lacking data         50,000.000
        total                54,321.250

  """

// Six cells with a motorway and an airport, where most of the proposals have targets.
pub fn suburb() -> Study {
  Study {
    folder: "suburb",
    grids: Map.of_pairs<Text, Text>([
      ("residents.asc", header + "10 20 40 80 160 320"),
      ("rd.asc", header + "76 70 64 58 67 61"),
      ("re.asc", header + "73 67 61 55 64 58"),
      ("rn.asc", header + "68 62 56 51 59 53"),
      ("ad.asc", header + "42 42 42 45 50 56"),
      ("ae.asc", header + "41 41 41 43 47 53"),
      ("an.asc", header + "41 41 45 48 52 58"),
      ("deck.asc", header + "1 1 1 0 0 0"),
      ("east.asc", header + "0 0 1 1 1 0"),
    ]),
    sources: Map.of_pairs<Text, Source>([
      ("road", Source { day: "rd.asc", evening: "re.asc", night: "rn.asc" }),
      ("aircraft", Source { day: "ad.asc", evening: "ae.asc", night: "an.asc" }),
    ]),
    penalties_db: usual_penalties,
    proposals: [
      Proposal { name: "Paving", cost: 300, measures: [Measure { reduction_db: 3 }] },
      Proposal { name: "Deck", cost: 500, measures: [Measure { target_db: 50, area: "deck.asc" }] },
      Proposal {
        name: "Night agreement",
        cost: 200,
        measures: [Measure { source: "aircraft", target_db: 40, periods: ["night"] }],
      },
      Proposal {
        name: "Tunnel",
        cost: 600,
        measures: [Measure { target_db: 42.25, area: "east.asc" }],
      },
    ],
  }
}

// A grid with one row.
pub fn row(words: Str) -> Text {
  "ncols {words.words().count()} nrows 1 xllcorner 0 yllcorner 0 cellsize 10\n{words}"
}

// Puts a mark for no data at the end of the header of a grid that `row` made.
pub fn Study.set_mark(edit self, name: Str, mark: Str) {
  @grids[name] = @grids[name].replace("\n", " NODATA_value {mark}\n")
}

// A source that has the same grid in every period.
pub fn all_day(name: Str) -> Source { Source { day: name, evening: name, night: name } }

// Shorthand for a street's proposal. It has one reduction, in the cells that are listed or else
// everywhere.
pub data Scheme {
  name: Text,
  cost: Int? = none,
  group: Text? = none,
  source: Text = "road",
  less: Int,
  cells: List<Int> = [],
}

// One row of cells with no penalties, so a source's daily levels are those that are given. Each
// grid is named after its source or its scheme, as in road.asc.
pub fn street(residents: Str, road: Str, schemes: [Scheme] = [], rail: Str = "") -> Study {
  var plan = Study { folder: "street", sources: Map() }
  plan.grids[plan.residents] = row(residents)
  for (source, words) in [("road", road), ("rail", rail)] {
    if words.is_empty() { continue }
    plan.grids["{source}.asc"] = row(words)
    plan.sources[source] = all_day("{source}.asc")
  }

  for Scheme { name, cost, group, source, less, cells } in schemes {
    var measure = Measure { source, reduction_db: F64(less) }
    if not cells.is_empty() {
      flags = List.filled_by(road.words().count(), cell => "{Int(cells.has(cell))}")
      plan.grids["{name}.asc"] = row(flags.join(" "))
      measure.area = "{name}.asc"
    }

    plan.proposals.push(Proposal { name, cost, group, measures: [measure] })
  }

  plan
}
