// Counts the residents that each of many packages brings below the limit.
//
// Few proposals reach any one zone, so a million packages may come to only some dozens of different
// cuts there. Each of those is tried on the zone's homes just once.
import parallel
import ./cuts { Cuts }
import ./homes
import ./packages { Packages }
import ./quieting { Measure }
import ./ranking { Proposal }
import ./zones { Zone, Zoning }

pub fn measures_of(proposals: [Proposal], package: [Size]) -> List<Measure> {
  package.flat_map(at => proposals[at].measures)
}

// The zones are shared among the cores in this many lots. Each lot has a count for every package.
const lots = 8

pub fn count(zoning: Zoning, proposals: [Proposal], allowed: Packages) -> List<Int> {
  by_lot = parallel.filled_by(lots, lot => {
    (start, end) = (zoning.zones.size * lot / lots, zoning.zones.size * (lot + 1) / lots)
    count_lot(zoning.zones[start..end], zoning, proposals, allowed)
  })

  List.filled_by(allowed.costs.size, index => by_lot.sum(helped => helped[index]))
}

fn count_lot(lot: [Zone], zoning: Zoning, proposals: [Proposal], allowed: Packages) -> List<Int> {
  var totals = List.filled(allowed.costs.size, 0), by_package = List<Size>()
  for zone in lot {
    tried = distinct_cuts(zone.inside, proposals, allowed, edit by_package)
    helped = homes.below_after_each(zone.homes, tried, zoning.weights, zoning.limit)
    for index, outcome in by_package { totals[index] += helped[outcome] }
  }

  totals
}

// Also says which of them each package comes to.
fn distinct_cuts(
  inside: [Text],
  proposals: [Proposal],
  allowed: Packages,
  edit by_package: List<Size>,
) -> List<Cuts> {
  var outcomes = Outcomes {
    by_proposal: proposals.map(proposal => Cuts(proposal.measures, inside)),
  }

  by_package.clear()
  by_package.push(outcomes.number(Cuts(measures_of(proposals, allowed.required), inside)))
  for step in allowed.steps {
    by_package.push(outcomes.after(by_package[step.earlier], step.proposal))
  }

  outcomes.all
}

// The outcome that adding a proposal led to.
data Sequel { proposal: Size, outcome: Size }

// The different cuts that have come up in one zone. An outcome is a position in `all`.
type Outcomes {
  by_proposal: List<Cuts>,
  all: List<Cuts> = [],
  numbers: Map<Cuts, Size> = Map(),
  latest: List<Sequel?> = [],
}

fn Outcomes.number(edit self, less: Cuts) -> Size {
  if @numbers.get(less) is some(known) { return known }
  @numbers[less] = @all.size
  @all.push(less)
  @latest.push(none)
  @all.size - 1
}

// The steps that add one proposal come together, so it's enough to keep each outcome's latest
// sequel.
inline fn Outcomes.after(edit self, before: Size, proposal: Size) -> Size {
  if @latest[before] is some(sequel) and sequel.proposal == proposal { return sequel.outcome }
  outcome = @number(@all[before].plus(@by_proposal[proposal]))
  @latest[before] = Sequel { proposal, outcome }
  outcome
}
