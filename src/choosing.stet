// Chooses the allowed package that brings the most residents below a level.
import parallel
import ./bands { Limit }
import ./credits { measures_of }
import ./layers { Layers }
import ./packages { Packages }
import ./ranking { Comparison, Proposal }
import ./zones

// What `choose` prints. `alone` has the chosen proposals, and `rank`'s counts for them. `without`
// has how many the package would help if each of them were dropped.
pub type Decision {
  pub readonly alone: Comparison,
  pub readonly cost: Int,
  pub readonly helped: Int,
  pub readonly without: List<Int>,
}

pub fn choose(layers: Layers, proposals: [Proposal], allowed: Packages, limit: Limit) -> Decision {
  zoning = zones.gather(layers, limit)
  helped = credits.count(zoning, proposals, allowed)
  index = best(allowed, helped)
  package = allowed.proposals(index)
  without = parallel.filled_by(package.size, row => {
    zoning.helped(measures_of(proposals, package[..row] + package[row + 1..]))
  })

  alone = ranking.count(layers, package.map(at => proposals[at]), limit)
  Decision { alone, cost: allowed.costs[index], helped: helped[index], without }
}

fn best(allowed: Packages, helped: [Int]) -> Size {
  var leader: Size = 0
  for index in 1..helped.size {
    if beats(index, leader, allowed, helped) { leader = index }
  }

  leader
}

fn beats(index: Size, other: Size, allowed: Packages, helped: [Int]) -> Bool {
  if helped[index] != helped[other] { return helped[index] > helped[other] }
  if allowed.costs[index] != allowed.costs[other] {
    return allowed.costs[index] < allowed.costs[other]
  }

  (ours, theirs) = (allowed.proposals(index), allowed.proposals(other))
  if ours.size != theirs.size { ours.size < theirs.size } else { ours < theirs }
}
