// The tables that the commands print.
import unicode
import ./bands { Edges, People }
import ./census { Census }
import ./levels { Decibels }
import ./ranking { Comparison }

// Fractions are shown in full, so that a table's rows add up to its total. If any of a table's
// counts has one, they all get the same places, and so line up.
pub fn people(thousandths: Int, table_counts: [Int]) -> Text {
  text = People.units(thousandths).text()
  is_whole = table_counts.all(count => count % 1000 == 0)
  (if is_whole { text.without_trailing_zeros() } else { text }).with_commas()
}

fn decibels(level: Decibels) -> Text { level.text().without_trailing_zeros() }

pub fn band_name(band: Size, edges: Edges) -> Text {
  if band == 0 { return "below {decibels(edges[0])} dB" }
  start = decibels(edges[band - 1])
  if band == edges.size {
    "{start} dB or more"
  } else {
    "{start} to under {decibels(edges[band])} dB"
  }
}

pub fn band_table(counted: Census) -> Text {
  (tally, edges) = (counted.tally, counted.edges)
  all = tally.by_band + [tally.lacking_data]
  var rows: List<List<Text>> = [["Band", "Level", "Residents"]]
  for band, count in tally.by_band {
    rows.push(["{band + 1}", band_name(band, edges), people(count, all)])
  }

  rows.push(["", "lacking data", people(tally.lacking_data, all)])
  rows.push(["", "total", people(all.sum(), all)])
  unicode.format_table(rows, [:right, :left, :right])
}

pub fn ranking_table(compared: Comparison) -> Text {
  (proposals, counts, limit) = (compared.proposals, compared.counts, compared.limit)
  all = counts.helped + [counts.exposed, counts.lacking_data]
  var rows: List<List<Text>> = [["Rank", "Proposal", "Brought below", "Still at or above"]]
  for place in ranking.places(counts.helped) {
    helped = counts.helped[place.proposal]
    name = proposals[place.proposal].name
    rows.push(["{place.rank}", name, people(helped, all), people(counts.exposed - helped, all)])
  }

  """
    Residents at or above {decibels(limit)} dB today: {people(counts.exposed, all)}
    Residents lacking data, who aren't counted here: {people(counts.lacking_data, all)}

    {unicode.format_table(rows, [:right, :left, :right, :right])}
    """
}

expect people(0, [0, 1_200_000]) == "0"
expect people(1_200_000, [0, 1_200_000]) == "1,200"
expect people(1_200_000, [50, 1_200_000]) == "1,200.000"
