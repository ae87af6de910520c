// Counts the residents that each of many packages brings below the limit.
//
// Few proposals reach any one zone, so a million packages may come to only some dozens of different
// cuts there. Each of those is tried on the zone's homes just once.
import parallel
import ./cuts { Cuts }
import ./homes
import ./packages { Packages }
import ./proposals { Proposal }
import ./quieting { Measure }
import ./zones { Zone, Zoning }

pub spec fn all_measures(proposals: [Proposal], package: [Size]) -> [Measure] {
  package.flat_map(at => measures_at(proposals, at))
}

spec fn measures_at(proposals: [Proposal], at: Int) -> [Measure] {
  if proposals.get(at) is some(proposal) { proposal.measures } else { [] }
}

spec fn cuts_of(proposals: [Proposal], package: [Size], inside: [Text]) -> Cuts {
  cuts.of(all_measures(proposals, package), inside)
}

pub fn measures_of(proposals: [Proposal], package: [Size]) -> List<Measure> {
  claim result == all_measures(proposals, package)

  package.flat_map(at => proposals[at].measures)
}

// The zones are shared among the cores in this many lots. Each lot has a count for every package.
const lots = 8

pub fn count(zoning: Zoning, proposals: [Proposal], allowed: Packages) -> List<Int> {
  claim result.size == allowed.members.size
  claim every index, package in allowed.members {
    result[index] == zoning.credit(all_measures(proposals, package))
  }

  all = zoning.zones
  by_lot = parallel.filled_by(lots, lot => {
    count_lot(
      all[lot_start(lot, all.size)..lot_start(lot + 1, all.size)],
      zoning,
      proposals,
      allowed,
    )
  })

  var totals = List.filled(allowed.costs.size, 0)
  for lot, helped in by_lot {
    invariant are_counts(totals, all[..lot_start(lot, all.size)], zoning, proposals, allowed)

    for index, more in helped { totals[index] += more }
  }

  totals
}

fn lot_start(lot: Size, zone_count: Size) -> Size {
  require lot <= lots

  zone_count * lot / lots
}

// There's a count for each package, of the residents that it helps in these zones.
spec fn are_counts(
  totals: [Int],
  lot: [Zone],
  zoning: Zoning,
  proposals: [Proposal],
  allowed: Packages,
) -> Bool {
  totals.size == allowed.members.size and every index, package in allowed.members {
    measures = all_measures(proposals, package)
    totals[index] == lot.sum(zone => zone.helped(measures, zoning.weights, zoning.limit))
  }
}

fn count_lot(lot: [Zone], zoning: Zoning, proposals: [Proposal], allowed: Packages) -> List<Int> {
  claim are_counts(result, lot, zoning, proposals, allowed)

  var totals = List.filled(allowed.costs.size, 0), by_package = List<Size>()
  for zone in lot {
    tried = distinct_cuts(zone.inside, proposals, allowed, edit by_package)
    helped = homes.below_after_each(zone.homes, tried, zoning.weights, zoning.limit)
    for index, outcome in by_package { totals[index] += helped[outcome] }
  }

  totals
}

// Also says which of them each package comes to.
fn distinct_cuts(
  inside: [Text],
  proposals: [Proposal],
  allowed: Packages,
  edit by_package: List<Size>,
) -> List<Cuts> {
  claim by_package.size == allowed.members.size
  claim every index, outcome in by_package {
    result.get(outcome) == cuts_of(proposals, allowed.members[index], inside)
  }

  var outcomes = Outcomes {
    by_proposal: proposals.map(proposal => Cuts(proposal.measures, inside)),
  }

  by_package.clear()
  by_package.push(outcomes.number(Cuts(measures_of(proposals, allowed.required), inside)))
  for done, step in allowed.steps {
    invariant by_package.size == done + 1
    invariant every index, outcome in by_package {
      outcomes.all.get(outcome) == cuts_of(proposals, allowed.members[index], inside)
    }

    spec earlier = all_measures(proposals, allowed.members[step.earlier])
    proof cuts.measures_add_up(earlier, measures_at(proposals, step.proposal), inside)
    by_package.push(outcomes.after(by_package[step.earlier], step.proposal))
  }

  outcomes.all
}

// The outcome that adding a proposal led to.
data Sequel { proposal: Size, outcome: Size }

// The different cuts that have come up in one zone. An outcome is a position in `all`.
type Outcomes {
  by_proposal: List<Cuts>,
  all: List<Cuts> = [],
  numbers: Map<Cuts, Size> = Map(),
  latest: List<Sequel?> = [],
}
  claim @latest.size == @all.size and every cuts, outcome in @numbers { @all.get(outcome) == cuts }
  claim every before, latest in @latest {
    if latest is some(sequel) {
      @by_proposal.get(sequel.proposal) is some(more)
        and @all.get(sequel.outcome) == @all[before].plus(more)
    }
  }

fn Outcomes.number(edit self, cuts: Cuts) -> Size {
  claim (old @all).is_prefix_of(@all) and @all.get(result) == cuts

  if @numbers.get(cuts) is some(known) { return known }
  @numbers[cuts] = @all.size
  @all.push(cuts)
  @latest.push(none)
  @all.size - 1
}

// The steps that add one proposal come together, so it's enough to keep each outcome's latest
// sequel.
inline fn Outcomes.after(edit self, before: Size, proposal: Size) -> Size {
  claim (old @all).is_prefix_of(@all)
    and @all.get(result) == (old @all)[before].plus(@by_proposal[proposal])

  if @latest[before] is some(sequel) and sequel.proposal == proposal { return sequel.outcome }
  outcome = @number(@all[before].plus(@by_proposal[proposal]))
  @latest[before] = Sequel { proposal, outcome }
  outcome
}

pub proof fn order_is_ignored(
  zoning: Zoning,
  proposals: [Proposal],
  package: [Size],
  same: [Size],
) {
  require is_permutation(package, same)

  claim zoning.credit(all_measures(proposals, package))
    == zoning.credit(all_measures(proposals, same))

  has_the_same_measures(proposals, package, same)
  prove every zone in zoning.zones {
    cuts_of(proposals, package, zone.inside) == cuts_of(proposals, same, zone.inside)
  } by {
    cuts.order_is_ignored(
      all_measures(proposals, package),
      all_measures(proposals, same),
      zone.inside,
    )
  }
}

// Reordering a package's proposals only reorders its measures.
proof fn has_the_same_measures(proposals: [Proposal], package: [Size], same: [Size]) {
  require is_permutation(package, same)

  spec ours = all_measures(proposals, package)
  spec theirs = all_measures(proposals, same)
  claim is_permutation(ours, theirs)

  prove every measure in ours + theirs { ours.count_of(measure) == theirs.count_of(measure) } by {
    count_is_by_proposal(proposals, package, measure)

    // The other count is the same sum, in another order.
    count_is_by_proposal(proposals, same, measure)
  }
}

proof fn count_is_by_proposal(proposals: [Proposal], package: [Size], measure: Measure) {
  claim all_measures(proposals, package).count_of(measure)
    == package.sum(at => measures_at(proposals, at).count_of(measure))
}
