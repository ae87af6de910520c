import random
import ./plain_packages

test "each allowed package is listed once, with its cost, unless there are too many" (seed: u32) {
  var rng = random.new(seed)
  offers = List.filled_by(rng.below(10), _ => Offer {
    cost: rng.below(6),
    group: if rng.below(2) == 0 { "{rng.below(3)}" } else { none },
    is_required: rng.below(8) == 0,
  })

  terms = Terms { offers, budget: rng.below(20) }
  expected = plain_packages.allowed(terms)
  if expected.is_empty() { return }

  found = list_allowed(terms, expected.size)
  listed = List.filled_by(found.costs.size, index => found.proposals(index))
  expect listed.sorted() == expected.sorted()
  expect found.costs == listed.map(package => plain_packages.cost(terms, package))
  if expected.size > 1 {
    expect list_allowed(terms, expected.size - 1) fails TooMany {}
  }
}

fn alike(count: Size, cost: Cost) -> List<Offer> {
  List.filled(count, Offer { cost, group: none, is_required: false })
}

test "every set of twenty proposals is listed, and one package more is refused" {
  expect list_allowed(Terms { offers: alike(20, 1), budget: 20 }).costs.size == 1_048_576
  expect list_allowed(Terms { offers: alike(20, 1) + alike(1, 20), budget: 20 }) fails TooMany {}
}
