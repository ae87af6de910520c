// The tables that the commands print.
import unicode
import ./bands { Edges, People, Tally }
import ./levels { Decibels }
import ./ranking { Counts, Proposal }

// Fractions are shown in full, so that a table's rows add up to its total.
pub fn people(thousandths: Int) -> Text {
  People.units(thousandths).text().without_trailing_zeros().with_commas()
}

fn decibels(level: Decibels) -> Text { level.text().without_trailing_zeros() }

pub fn band_name(band: Size, edges: Edges) -> Text {
  if band == 0 { return "below {decibels(edges[0])} dB" }
  start = decibels(edges[band - 1])
  if band == edges.size {
    "{start} dB or more"
  } else {
    "{start} to under {decibels(edges[band])} dB"
  }
}

pub fn band_table(tally: Tally, edges: Edges) -> Text {
  var rows: List<List<Text>> = [["Band", "Level", "Residents"]]
  for band, count in tally.by_band {
    rows.push(["{band + 1}", band_name(band, edges), people(count)])
  }

  rows.push(["", "lacking data", people(tally.lacking_data)])
  rows.push(["", "total", people(tally.by_band.sum() + tally.lacking_data)])
  unicode.format_table(rows, [:right, :left, :right])
}

pub fn ranking_table(proposals: [Proposal], counts: Counts, limit: Decibels) -> Text {
  var rows: List<List<Text>> = [["Rank", "Proposal", "Brought below", "Still at or above"]]
  for place in ranking.places(counts.helped) {
    helped = counts.helped[place.proposal]
    name = proposals[place.proposal].name
    rows.push(["{place.rank}", name, people(helped), people(counts.exposed - helped)])
  }

  """
    Residents at or above {decibels(limit)} dB today: {people(counts.exposed)}
    Residents lacking data, who aren't counted here: {people(counts.lacking_data)}

    {unicode.format_table(rows, [:right, :left, :right, :right])}
    """
}

expect people(0) == "0"
expect people(1_200_000) == "1,200"
expect people(1_200_050) == "1,200.05"
