// The tables that the commands print.
import unicode
import ./bands { Edges, People }
import ./census { Census }
import ./choosing { Decision }
import ./levels { Decibels }
import ./proposals { Cost }
import ./ranking { Comparison }

// Fractions are shown in full, so that a table's rows add up to its total. All of a table's counts
// get the same places, and so line up.
pub table CountFormat | step: Int | spare_zeros: Str {
  whole               | 1_000_000 | ".000000"
  thousandths         | 1000      | "000"
  millionths          | 1         | ""
}

pub fn CountFormat.new(table_counts: [Int]) -> CountFormat {
  // No count loses a digit, and with fewer places one would.
  claim every count in table_counts { count % result.step == 0 }
  claim every other: CountFormat {
    if other.step > result.step {
      any count in table_counts { count % other.step != 0 }
    }
  }

  if table_counts.all(count => count % 1_000_000 == 0) { return :whole }
  if table_counts.all(count => count % 1000 == 0) { :thousandths } else { :millionths }
}

pub fn CountFormat.people(self, millionths: Int) -> Text {
  require millionths % @step == 0

  People.units(millionths).text().trim_suffix(@spare_zeros).with_commas()
}

fn decibels(level: Decibels) -> Text { level.text().without_trailing_zeros() }

pub fn band_name(band: Size, edges: Edges) -> Text {
  if band == 0 { return "below {decibels(edges[0])} dB" }
  start = decibels(edges[band - 1])
  if band == edges.size {
    "{start} dB or more"
  } else {
    "{start} to under {decibels(edges[band])} dB"
  }
}

pub fn band_table(counted: Census) -> Text {
  (tally, edges) = (counted.tally, counted.edges)
  all = tally.by_band + [tally.lacking_data]
  format = CountFormat(all)
  var rows: List<List<Text>> = [["Band", "Level", "Residents"]]
  for band, count in tally.by_band {
    rows.push(["{band + 1}", band_name(band, edges), format.people(count)])
  }

  rows.push(["", "lacking data", format.people(tally.lacking_data)])
  rows.push(["", "total", format.people(all.sum())])
  unicode.format_table(rows, [:right, :left, :right])
}

pub fn ranking_table(compared: Comparison) -> Text {
  (proposals, counts) = (compared.proposals, compared.counts)
  format = CountFormat(counts.helped + [counts.exposed, counts.lacking_data])
  var rows: List<List<Text>> = [["Rank", "Proposal", "Brought below", "Still at or above"]]
  for place in ranking.places(counts.helped) {
    helped = counts.helped[place.proposal]
    name = proposals[place.proposal].name
    rows.push(["{place.rank}", name, format.people(helped), format.people(counts.exposed - helped)])
  }

  "{today(compared, format)}\n\n{unicode.format_table(rows, [:right, :left, :right, :right])}"
}

fn today(compared: Comparison, format: CountFormat) -> Text {
  (counts, limit) = (compared.counts, compared.limit)
  """
    Residents at or above {decibels(limit)} dB today: {format.people(counts.exposed)}
    Residents lacking data, who aren't counted here: {format.people(counts.lacking_data)}
    """
}

pub fn package_table(chosen: Decision, budget: Cost) -> Text {
  (proposals, alone) = (chosen.alone.proposals, chosen.alone.counts)
  lost = chosen.without.map(helped => chosen.helped - helped)
  format = CountFormat(alone.helped + lost + [alone.exposed, alone.lacking_data, chosen.helped])
  var rows: List<List<Text>> = [["Proposal", "Cost", "Alone", "Lost without it"]]
  for at, proposal in proposals {
    cost = proposal.cost else panic("a chosen proposal has a cost")
    rows.push([
      proposal.name,
      cost.with_commas(),
      format.people(alone.helped[at]),
      format.people(lost[at]),
    ])
  }

  listing = if proposals.is_empty() {
    "No proposal is chosen.\n"
  } else {
    unicode.format_table(rows, [:left, :right, :right, :right])
  }

  """
    {today(chosen.alone, format)}

    {listing}
    Cost: {chosen.cost.with_commas()} of {budget.with_commas()}
    Brought below: {format.people(chosen.helped)}
    Still at or above: {format.people(alone.exposed - chosen.helped)}

    """
}

expect CountFormat([0, 1_200_000_000]).people(0) == "0"
expect CountFormat([0, 1_200_000_000]).people(1_200_000_000) == "1,200"
expect CountFormat([50_000, 1_200_000_000]).people(1_200_000_000) == "1,200.000"
expect CountFormat([50, 1_200_000_000]).people(1_200_000_000) == "1,200.000000"
