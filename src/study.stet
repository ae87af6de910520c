// What a study.json may say. A grid is named by its path inside the study's folder.
import json { Json }
import ./bands { Edges, Limit }
import ./mixing { ByPeriod, Hours, Penalty, Source }

pub data Study is Json {
  residents: Text,
  sources: Sources,
  penalties_db: ByPeriod<Penalty>,
  hours: DayLengths = ByPeriod<Hours> { day: 12, evening: 4, night: 8 },
  bands_db: Edges = [55, 60, 65, 70, 75],
}

pub type DayLengths = ByPeriod<Hours>
  where it.day + it.evening + it.night == 24, "must add up to 24"

pub data Sources { road: SourceFiles?, rail: SourceFiles?, aircraft: SourceFiles? }
  where road is not none or rail is not none or aircraft is not none,
    "must have road, rail or aircraft"

// `gaps_db` is the level to assume where these grids have no data.
pub data SourceFiles { day: Text, evening: Text, night: Text, gaps_db: Limit? }

pub fn Sources.get(self, source: Source) -> SourceFiles? {
  match source {
    :road => @road
    :rail => @rail
    :aircraft => @aircraft
  }
}

pub fn Study.grid_names(self) -> List<Text> {
  var names: List<Text> = [@residents]
  for source in Source.all {
    if @sources.get(source) is some(files) { names.append([files.day, files.evening, files.night]) }
  }

  names
}

// Unknown names are refused, so that a misspelled source isn't silently left out of the map.
pub fn parse(text: [u8]) -> Study { json.decode_strict<Study>(text) }
