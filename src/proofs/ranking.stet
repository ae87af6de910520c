// Why counting a sample, a range at a time, gives the counts of its whole tile.
part of ranking

proof fn sample_has_todays_counts(cells: Sample, city: City, limit: Int) {
  require cells.is_of(city)

  claim counts.exposed_in(cells.city, limit) == counts.exposed_in(city, limit)
  claim counts.lacking_data_in(cells.city) == counts.lacking_data_in(city)

  sample.loses_nobody(
    cells,
    city,
    cell => counts.exposed_at(cells.city, limit, cell),
    cell => counts.exposed_at(city, limit, cell),
  )
  sample.loses_nobody(
    cells,
    city,
    cell => counts.lacking_data_at(cells.city, cell),
    cell => counts.lacking_data_at(city, cell),
  )
}

proof fn sample_has_the_helped(cells: Sample, tile: Tile, measures: [Measure], limit: Int) {
  require cells.is_of(tile.city)

  claim helped_between(cells, measures, tile.areas, limit, 0, cells.positions.size)
    == counts.helped_in(tile, measures, limit)

  sample.loses_nobody(
    cells,
    tile.city,
    cell => trials.helped_at(cells, measures, tile.areas, limit, cell),
    cell => quieting.helped_at(tile.city, measures, tile.areas, limit, cell),
  )
}

proof fn citywide_needs_no_positions(
  cells: Sample,
  measures: [Measure],
  areas: Areas,
  limit: Int,
  start: Int,
  end: Int,
) {
  require every measure in measures { measure.area is none }
  require 0 <= start <= end, start <= cells.positions.size
  decreases end - start

  claim quieting.helped(cells.city, measures, areas, limit, start, end)
    == helped_between(cells, measures, areas, limit, start, min(end, cells.positions.size))

  if start == end { return }
  last = end - 1
  citywide_needs_no_positions(cells, measures, areas, limit, start, last)
  if last < cells.positions.size {
    quieting.only_reach_matters(
      cells.city.sounds(last),
      measures,
      areas,
      last,
      areas,
      cells.positions[last],
    )
  }

  prove quieting.helped_at(cells.city, measures, areas, limit, last)
    == trials.helped_at(cells, measures, areas, limit, last)
}

proof fn nobody_is_helped_out_of_reach(
  cells: Sample,
  measures: [Measure],
  areas: Areas,
  limit: Int,
  start: Int,
  end: Int,
) {
  require 0 <= start <= end <= cells.positions.size
  require every cell in start..end {
    every measure in measures { not measure.reaches(areas, cells.positions[cell]) }
  }

  decreases end - start

  claim helped_between(cells, measures, areas, limit, start, end) == 0

  if start == end { return }
  nobody_is_helped_out_of_reach(cells, measures, areas, limit, start, end - 1)
  (today, position) = (cells.city.sounds(end - 1), cells.positions[end - 1])
  quieting.unreached_source_stays(today.road, measures, areas, :road, position)
  quieting.unreached_source_stays(today.rail, measures, areas, :rail, position)
  quieting.unreached_source_stays(today.aircraft, measures, areas, :aircraft, position)
}
