// What a study.json may say. A grid is named by its path inside the study's folder.
import json { Json }
import ./bands { Edges }
import ./levels { GivenLevel }
import ./mixing { ByPeriod, Hours, Penalty, Source }
import ./proposals { Proposal }

pub const file_name = "study.json"

pub data Study is Json {
  residents: Text,
  sources: Sources,
  penalties_db: ByPeriod<Penalty>,
  hours: DayLengths = ByPeriod<Hours> { day: 12, evening: 4, night: 8 },
  bands_db: Edges = [55, 60, 65, 70, 75],
  proposals: Proposals = [],
}
  where proposals.all(proposal => proposal.measures.all(measure => sources.has(measure.source))),
    "a proposal quiets a source that the study doesn't have"

pub type Proposals = List<Proposal>
  where Set.of(it.map(proposal => proposal.name)).size == it.size, "must have different names"

pub type DayLengths = ByPeriod<Hours>
  where it.day + it.evening + it.night == 24, "must add up to 24"

pub data Sources { road: SourceFiles?, rail: SourceFiles?, aircraft: SourceFiles? }
  where road is not none or rail is not none or aircraft is not none,
    "must have road, rail or aircraft"

// `gaps_db` is the level to assume where these grids have no data.
pub data SourceFiles { day: Text, evening: Text, night: Text, gaps_db: GivenLevel? }

pub fn Sources.get(self, source: Source) -> SourceFiles? {
  match source {
    :road => @road
    :rail => @rail
    :aircraft => @aircraft
  }
}

fn Sources.has(self, source: Source) -> Bool { @get(source) is not none }

pub fn area_names(proposals: [Proposal]) -> List<Text> {
  proposals.flat_map(proposal => proposal.measures.filter_map(measure => measure.area))
}

pub fn Study.file_names(self) -> List<Text> {
  var names: List<Text> = [file_name, @residents]
  for source in Source.all {
    if @sources.get(source) is some(files) { names.append([files.day, files.evening, files.night]) }
  }

  names + area_names(@proposals)
}

// Unknown names are refused, so that a misspelled source isn't silently left out of the map.
pub fn parse(text: [u8]) -> Study { json.decode_strict<Study>(text) }
