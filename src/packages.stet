// Lists the packages of proposals that a budget allows. A proposal is known here by its position.
part proofs/packages

import ./proposals { Cost, Group }

pub const max_packages = 1_048_576

// What decides whether a proposal may be in a package.
pub data Offer { cost: Cost, group: Group?, is_required: Bool }

pub data Terms { offers: List<Offer>, budget: Cost }

pub spec fn Terms.price(self, proposal: Int) -> Int { @offers.get(proposal)?.cost else 0 }

pub spec fn Terms.cost(self, package: [Size]) -> Int { package.sum(at => @price(at)) }

pub spec fn Terms.share_a_group(self, first: Int, second: Int) -> Bool {
  (some(one), some(other)) = (@offers.get(first), @offers.get(second)) else return false
  one.group is not none and one.group == other.group
}

// The package's proposals may be in any order.
pub spec fn Terms.allow(self, package: [Size]) -> Bool {
  @cost(package) <= @budget
    and (every at in package { at < @offers.size })
    and (every at, offer in @offers { package.has(at) or not offer.is_required })
    and every j in 0..package.size {
      every i in 0..j {
        package[i] != package[j] and not @share_a_group(package[i], package[j])
      }
    }
}

pub spec fn Terms.in_order(self, package: [Size]) -> [Int] {
  opaque

  range_list(0, @offers.size).filter(at => includes(package, at))
}

spec fn includes(package: [Size], proposal: Int) -> Bool {
  any at in package { at == proposal }
}

pub data TooMany {}

// A package is an earlier one, with one more proposal.
pub data Step { earlier: Size, proposal: Size }

// The first package has just the required proposals, and each step makes the next one.
pub type Packages {
  pub readonly required: List<Size>,
  pub readonly steps: List<Step>,
  pub readonly costs: List<Int>,
  pub readonly terms: ProofOnly<Terms>,
  pub readonly members: ProofOnly<List<List<Size>>>,
}
  claim @costs.size == @steps.size + 1 and @members.size == @costs.size and @members[0] == @required
  claim every at, step in @steps {
    step.earlier <= at and @members[at + 1] == @members[step.earlier] + [step.proposal]
  }
  // Each package is allowed, and has its own cost.
  claim every index, package in @members {
    @terms.allow(package) and @costs[index] == @terms.cost(package)
  }

pub spec fn is_among(package: [Size], members: [List<Size>]) -> Bool {
  any listed in members { is_permutation(package, listed) }
}

// No allowed package is left out.
pub spec fn Packages.are_complete(self) -> Bool {
  every package: List<Size> {
    if @terms.allow(package) { is_among(package, @members) }
  }
}

// A package's proposals, in the study's order.
pub fn Packages.proposals(self, index: Size) -> List<Size> {
  require index < @costs.size

  claim is_permutation(result, @members[index]) and result == @terms.in_order(@members[index])

  var added = List<Size>(), at = index
  while at > 0 {
    invariant at <= index and @members[at] + added == @members[index]

    added.insert(0, @steps[at - 1].proposal)
    at = @steps[at - 1].earlier
  }

  package = (@required + added).sorted()
  proof {
    order_is_ignored(@terms, package, @members[index])
    sorted_is_in_order(@terms, package)
  }

  package
}

// Has all the packages that leave `spare` of the budget.
type Shortlist { spare: Int, indexes: List<Size> }

// It was drawn from the first `count` packages.
spec fn Shortlist.is_of(self, costs: [Int], count: Int, budget: Int) -> Bool {
  count <= costs.size and (every index in @indexes { index < count }) and every index in 0..count {
    if costs[index] + @spare <= budget { @indexes.has(index) }
  }
}

fn Shortlist.narrow(edit self, spare: Cost, costs: [Int], budget: Cost) {
  require spare >= @spare

  claim @spare == spare
  claim every index in @indexes { (old @indexes).has(index) and costs[index] + spare <= budget }
  claim every index in old @indexes {
    if costs[index] + spare <= budget { @indexes.has(index) }
  }

  @indexes.retain(index => costs[index] + spare <= budget)
  @spare = spare
}

fn Shortlist.add_range(edit self, start: Size, end: Size) {
  claim @spare == old @spare
  claim every index: Size {
    @indexes.has(index) == ((old @indexes).has(index) or start <= index < end)
  }

  for index in start..end { @indexes.push(index) }
}

// A package has room for one proposal in each slot.
type Slot = group(Group) | alone(Size)

fn Terms.slot(self, proposal: Size) -> Slot {
  require proposal < @offers.size

  claim result == @slot_of(proposal)

  if @offers[proposal].group is some(group) { :group(group) } else { :alone(proposal) }
}

// The proposals for each slot that no required one takes. The cheapest come first, both within a
// slot and among the slots.
fn Terms.open_slots(self, required: [Size]) -> List<List<Size>> {
  claim are_open_slots(result, self, required)

  taken = Set.of(required.map(at => @slot(at)))
  var open = List<Size>.filled_by(@offers.size, at => at).filter(at => not taken.has(@slot(at)))
  prove every at: Size { open.has(at) == has_room(self, required, at) }
  open.sort_by(at => @offers[at].cost)
  prove every at: Size { open.has(at) == has_room(self, required, at) }
  by_slot = open.group_by(at => @slot(at))
  slots = by_slot.values()
  prove every at in open {
    by_slot.get(@slot(at)) is some(alternatives) and alternatives.has(at)
  }

  prove every _, alternatives in by_slot { slots.has(alternatives) }
  prove every at in open { is_in_slots(at, slots) }
  slots
}

// The required proposals have to make an allowed package by themselves.
//
// A package that can't afford one proposal isn't looked at for the dearer ones. So the time goes by
// the number of packages plus the number of proposals, and not by their product.
pub fn list_allowed(terms: Terms, most: Size = max_packages) -> Packages {
  claim if succeeds { identical(result.terms, terms) and result.are_complete() }

  var found = Packages.first(terms), affording = Shortlist { spare: 0, indexes: [0] }
  slots = terms.open_slots(found.required)
  spec required = found.required
  for done, alternatives in slots {
    invariant affording.is_of(found.costs, found.costs.size, terms.budget)

    // Every allowed package that fills only the slots so far has been listed.
    invariant are_all_from(found.members, terms, required, slots[..done])

    spec earlier = found.members
    proof slot_is_empty(earlier, terms, required, slots, done)
    affording.narrow(terms.offers[alternatives[0]].cost, found.costs, terms.budget)
    before = found.costs.size
    found.add_slot(terms, alternatives, affording, most)
    proof one_more_slot(earlier, found.members, terms, required, slots, done)
    affording.add_range(before, found.costs.size)
  }

  proof every_slot_is_enough(found.members, terms, required, slots)
  found
}

fn Packages.first(terms: Terms) -> Packages {
  claim identical(result.terms, terms) and result.costs.size == 1
  claim are_all_from(result.members, terms, result.required, [])

  required =
    List<Size>.filled_by(terms.offers.size, at => at).filter(at => terms.offers[at].is_required)
  cost = required.sum(at => terms.offers[at].cost)
  if cost > terms.budget or Set.of(required.map(at => terms.slot(at))).size < required.size {
    panic("the required proposals make an allowed package")
  }

  proof only_the_required(terms, required)
  Packages {
    required,
    steps: [],
    costs: [cost],
    terms: proof_only(terms),
    members: proof_only([required]),
  }
}

// Adds each of the alternatives to each package that can afford it.
fn Packages.add_slot(
  edit self,
  terms: Terms,
  alternatives: [Size],
  take affording: Shortlist,
  most: Size,
) {
  proved require identical(@terms, terms), affording.is_of(@costs, @costs.size, terms.budget)
  proved require every package in @members {
    every at in alternatives { has_room(terms, package, at) }
  }

  spec before = old @members
  claim identical(@terms, terms)
  claim are_extended(before, @members, alternatives)
  claim if succeeds {
    every at in alternatives { has_each_with(at, before, @members, terms) }
  }

  for done, proposal in alternatives {
    invariant identical(@terms, terms) and are_extended(before, @members, alternatives)
    invariant affording.is_of(@costs, before.size, terms.budget)
    invariant every at in alternatives[..done] { has_each_with(at, before, @members, terms) }

    cost = terms.offers[proposal].cost
    affording.narrow(cost, @costs, terms.budget)
    if @costs.size + affording.indexes.size > most { fail TooMany {} }
    @add_to_each(affording.indexes, proposal, cost)
  }
}

fn Packages.add_to_each(edit self, indexes: [Size], proposal: Size, cost: Cost) {
  proved require cost == @terms.price(proposal)
  proved require every index in indexes {
    index < @costs.size
      and has_room(@terms, @members[index], proposal)
      and @costs[index] + cost <= @terms.budget
  }

  spec before = old @members
  claim identical(@terms, old @terms)
  claim before.is_prefix_of(@members) and @members.size == before.size + indexes.size
  claim every i, index in indexes { @members[before.size + i] == before[index] + [proposal] }

  for done, earlier in indexes {
    invariant before.is_prefix_of(@members) and @members.size == before.size + done
    invariant every i in 0..done { @members[before.size + i] == before[indexes[i]] + [proposal] }

    proof adding_is_allowed(@terms, @members[earlier], proposal)
    @steps.push(Step { earlier, proposal })
    @costs.push(@costs[earlier] + cost)
    @members = proof_only(@members + [@members[earlier] + [proposal]])
  }
}
