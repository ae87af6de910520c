// Lists the packages of proposals that a budget allows. A proposal is known here by its position.
import ./ranking { Cost, Group }

pub const max_packages = 1_048_576

// What decides whether a proposal may be in a package.
pub data Offer { cost: Cost, group: Group?, is_required: Bool }

pub data Terms { offers: List<Offer>, budget: Cost }

pub data TooMany {}

// A package is an earlier one, with one more proposal.
pub data Step { earlier: Size, proposal: Size }

// The first package has just the required proposals, and each step makes the next one.
pub type Packages {
  pub readonly required: List<Size>,
  pub readonly steps: List<Step>,
  pub readonly costs: List<Int>,
}

// A package's proposals, in the study's order.
pub fn Packages.proposals(self, index: Size) -> List<Size> {
  var added = List<Size>(), at = index
  while at > 0 {
    added.insert(0, @steps[at - 1].proposal)
    at = @steps[at - 1].earlier
  }

  (@required + added).sorted()
}

// The packages that still have `spare` left of the budget.
type Shortlist { spare: Int, indexes: List<Size> }

fn Shortlist.narrow(edit self, spare: Cost, costs: [Int], budget: Cost) {
  require spare >= @spare

  @indexes.retain(index => costs[index] + spare <= budget)
  @spare = spare
}

// A package has room for one proposal in each slot.
type Slot = group(Group) | alone(Size)

fn Terms.slot(self, proposal: Size) -> Slot {
  if @offers[proposal].group is some(group) { :group(group) } else { :alone(proposal) }
}

// The proposals for each slot that no required one takes. The cheapest come first, both within a
// slot and among the slots.
fn Terms.open_slots(self, required: [Size]) -> List<List<Size>> {
  taken = Set.of(required.map(at => @slot(at)))
  var open = List<Size>.filled_by(@offers.size, at => at).filter(at => not taken.has(@slot(at)))
  open.sort_by(at => @offers[at].cost)
  open.group_by(at => @slot(at)).values()
}

// The required proposals have to make an allowed package by themselves.
//
// A package that can't afford one proposal isn't looked at for the dearer ones. So the time goes by
// the number of packages plus the number of proposals, and not by their product.
pub fn list_allowed(terms: Terms, most: Size = max_packages) -> Packages {
  required =
    List<Size>.filled_by(terms.offers.size, at => at).filter(at => terms.offers[at].is_required)
  var found = Packages { required, steps: [], costs: [required.sum(at => terms.offers[at].cost)] }
  var affording = Shortlist { spare: 0, indexes: [0] }
  for alternatives in terms.open_slots(required) {
    affording.narrow(terms.offers[alternatives[0]].cost, found.costs, terms.budget)
    before = found.costs.size
    found.add_slot(terms, alternatives, affording, most)
    for index in before..found.costs.size { affording.indexes.push(index) }
  }

  found
}

// Adds each of the alternatives to each package that can afford it.
fn Packages.add_slot(
  edit self,
  terms: Terms,
  alternatives: [Size],
  take affording: Shortlist,
  most: Size,
) {
  for proposal in alternatives {
    cost = terms.offers[proposal].cost
    affording.narrow(cost, @costs, terms.budget)
    if @costs.size + affording.indexes.size > most { fail TooMany {} }
    for earlier in affording.indexes {
      @steps.push(Step { earlier, proposal })
      @costs.push(@costs[earlier] + cost)
    }
  }
}
