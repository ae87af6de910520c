// The allowed packages, found by trying every set of proposals against each rule.
import ./packages { Terms }

pub fn cost(terms: Terms, package: [Size]) -> Int { package.sum(at => terms.offers[at].cost) }

pub fn allowed(terms: Terms) -> List<List<Size>> {
  all = List<Size>.filled_by(terms.offers.size, at => at)
  sets = List.filled_by(1 << all.size, bits => all.filter(at => ((bits >> at) & 1) == 1))
  sets.filter(package => {
    groups = package.filter_map(at => terms.offers[at].group)
    cost(terms, package) <= terms.budget
      and Set.of(groups).size == groups.size
      and all.all(at => package.has(at) or not terms.offers[at].is_required)
  })
}
