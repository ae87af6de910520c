// Chooses the allowed package that brings the most residents below a level.
import parallel
import ./bands { Limit }
import ./coverage { Coverage }
import ./credits { all_measures, measures_of }
import ./layers { Layers }
import ./packages { Packages, Terms }
import ./proposals { Proposal }
import ./ranking { Comparison }
import ./tiles { Tile }
import ./zones { Zoning }

// What `choose` prints. `alone` has the chosen proposals, and `rank`'s counts for them. `without`
// has how many the package would help if each of them were dropped.
pub type Decision {
  pub readonly alone: Comparison,
  pub readonly cost: Int,
  pub readonly helped: Int,
  pub readonly without: List<Int>,
  package: ProofOnly<List<Size>>,
  coverage: Coverage,
}

// What `rank` would give one proposal that had all of the package's measures.
spec fn credit(package: [Size], proposals: [Proposal], tiles: [Tile], limit: Limit) -> Int {
  zones.helped_in(tiles, all_measures(proposals, package), limit.units)
}

// The lower the better. Of two sorted lists of one size, the lower has the earliest proposal on
// which they differ.
spec fn standing(package: [Size], helped: Int, terms: Terms) -> (Int, Int, Int, [Int]) {
  (-helped, terms.cost(package), package.size, terms.in_order(package))
}

pub fn choose(layers: Layers, proposals: [Proposal], allowed: Packages, limit: Limit) -> Decision {
  proved require allowed.are_complete()

  // The rows are an allowed package, in the study's order.
  claim if succeeds {
    allowed.terms.allow(result.package)
      and result.cost == allowed.terms.cost(result.package)
      and result.package == allowed.terms.in_order(result.package)
      and result.alone.proposals.size == result.package.size
      and every row, at in result.package { proposals.get(at) == result.alone.proposals[row] }
  }

  // Its counts are the sum of tiles that hold each of the city's cells once.
  claim if succeeds {
    result.coverage.is_whole(layers)
      and result.helped == credit(result.package, proposals, result.coverage.tiles, limit)
      and result.without.size == result.package.size
      and every row, helped in result.without {
        helped == credit(result.package.without(row), proposals, result.coverage.tiles, limit)
      }
  }

  // No allowed package helps more residents, or as many for less money.
  claim if succeeds {
    every other: List<Size> {
      theirs = credit(other, proposals, result.coverage.tiles, limit)
      if allowed.terms.allow(other) and theirs >= result.helped {
        theirs == result.helped and allowed.terms.cost(other) >= result.cost
      }
    }
  }

  // Nor does any win a tie with it.
  claim if succeeds {
    every other: List<Size> {
      theirs = credit(other, proposals, result.coverage.tiles, limit)
      if allowed.terms.allow(other) {
        standing(result.package, result.helped, allowed.terms)
          <= standing(other, theirs, allowed.terms)
      }
    }
  }

  zoning = zones.gather(layers, limit)
  helped = credits.count(zoning, proposals, allowed)
  index = best(allowed, helped)
  package = allowed.proposals(index)
  without = parallel.filled_by(package.size, row => {
    zoning.helped(measures_of(proposals, package[..row] + package[row + 1..]))
  })

  proof packages.order_is_ignored(allowed.terms, package, allowed.members[index])
  prove every other: List<Size> {
    theirs = credit(other, proposals, zoning.coverage.tiles, limit)
    if allowed.terms.allow(other) {
      standing_at(index, allowed, helped) <= standing(other, theirs, allowed.terms)
    }
  } by {
    if allowed.members.find_where(listed => is_permutation(other, listed)) is some(found) {
      credits.order_is_ignored(zoning, proposals, other, allowed.members[found])
      packages.order_is_ignored(allowed.terms, other, allowed.members[found])
    }
  }

  alone = ranking.count(layers, package.map(at => proposals[at]), limit)
  Decision {
    alone,
    cost: allowed.costs[index],
    helped: helped[index],
    without,
    package: proof_only(package),
    coverage: zoning.coverage,
  }
}

spec fn standing_at(index: Int, allowed: Packages, helped: [Int]) -> (Int, Int, Int, [Int]) {
  require helped.size == allowed.costs.size, 0 <= index < helped.size

  standing(allowed.members[index], helped[index], allowed.terms)
}

fn best(allowed: Packages, helped: [Int]) -> Size {
  require helped.size == allowed.costs.size

  claim result < helped.size
  claim every index in 0..helped.size {
    standing_at(result, allowed, helped) <= standing_at(index, allowed, helped)
  }

  var leader: Size = 0
  for index in 1..helped.size {
    if beats(index, leader, allowed, helped) { leader = index }
  }

  leader
}

fn beats(index: Size, other: Size, allowed: Packages, helped: [Int]) -> Bool {
  require helped.size == allowed.costs.size, index < helped.size, other < helped.size

  claim result == (standing_at(index, allowed, helped) < standing_at(other, allowed, helped))

  if helped[index] != helped[other] { return helped[index] > helped[other] }
  if allowed.costs[index] != allowed.costs[other] {
    return allowed.costs[index] < allowed.costs[other]
  }

  (ours, theirs) = (allowed.proposals(index), allowed.proposals(other))
  if ours.size != theirs.size { ours.size < theirs.size } else { ours < theirs }
}
