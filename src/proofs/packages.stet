// Why filling one slot at a time lists every allowed package.
part of packages

spec fn Terms.slot_of(self, proposal: Size) -> Slot {
  if @offers.get(proposal) is some(offer) and offer.group is some(group) {
    :group(group)
  } else {
    :alone(proposal)
  }
}

spec fn has_room(terms: Terms, package: [Size], proposal: Size) -> Bool {
  proposal < terms.offers.size
    and every at in package { terms.slot_of(at) != terms.slot_of(proposal) }
}

spec fn is_in_slots(proposal: Size, slots: [List<Size>]) -> Bool {
  any alternatives in slots { alternatives.has(proposal) }
}

spec fn are_open_slots(slots: [List<Size>], terms: Terms, required: [Size]) -> Bool {
  (every at: Size { is_in_slots(at, slots) == has_room(terms, required, at) })
    and every i, ours in slots {
      every j, theirs in slots {
        every a in ours {
          every b in theirs { (terms.slot_of(a) == terms.slot_of(b)) == (i == j) }
        }
      }
    }
}

spec fn is_from(package: [Size], required: [Size], slots: [List<Size>]) -> Bool {
  every at in package { required.has(at) or is_in_slots(at, slots) }
}

// They're all the allowed packages that fill no slots but these.
spec fn are_all_from(
  members: [List<Size>],
  terms: Terms,
  required: [Size],
  slots: [List<Size>],
) -> Bool {
  opaque

  terms.allow(required)
    and (every at in required { terms.offers[at].is_required })
    and (every package in members { is_from(package, required, slots) })
    and every package: List<Size> {
      if terms.allow(package) and is_from(package, required, slots) { is_among(package, members) }
    }
}

spec fn is_extension(package: [Size], before: [List<Size>], alternatives: [Size]) -> Bool {
  any earlier in before {
    any at in alternatives { package == earlier + [at] }
  }
}

spec fn are_extended(before: [List<Size>], after: [List<Size>], alternatives: [Size]) -> Bool {
  before.is_prefix_of(after)
    and every index in before.size..after.size { is_extension(after[index], before, alternatives) }
}

spec fn has_each_with(
  proposal: Size,
  before: [List<Size>],
  after: [List<Size>],
  terms: Terms,
) -> Bool {
  every package in before {
    if terms.cost(package) + terms.price(proposal) <= terms.budget {
      after.has(package + [proposal])
    }
  }
}

proof fn adding_is_allowed(terms: Terms, package: [Size], proposal: Size) {
  require terms.allow(package), has_room(terms, package, proposal)
  require terms.cost(package) + terms.price(proposal) <= terms.budget

  claim terms.cost(package + [proposal]) == terms.cost(package) + terms.price(proposal)
  claim terms.allow(package + [proposal])
}

proof fn dropping_is_allowed(terms: Terms, package: [Size], row: Int) {
  require terms.allow(package), 0 <= row < package.size, not terms.offers[package[row]].is_required

  claim terms.cost(package.without(row)) + terms.price(package[row]) == terms.cost(package)
  claim terms.allow(package.without(row))
  claim has_room(terms, package.without(row), package[row])
}

proof fn only_the_required(terms: Terms, required: [Size]) {
  require terms.allow(required), every at in required { terms.offers[at].is_required }

  claim are_all_from([required], terms, required, [])

  prove every package: List<Size> {
    if terms.allow(package) and is_from(package, required, []) { is_permutation(package, required) }
  }
}

proof fn slot_is_empty(
  members: [List<Size>],
  terms: Terms,
  required: [Size],
  slots: [List<Size>],
  done: Int,
) {
  require 0 <= done < slots.size, are_open_slots(slots, terms, required)
  require are_all_from(members, terms, required, slots[..done])

  claim every package in members {
    every at in slots[done] { has_room(terms, package, at) }
  }
}

proof fn one_more_slot(
  before: [List<Size>],
  after: [List<Size>],
  terms: Terms,
  required: [Size],
  slots: [List<Size>],
  done: Int,
) {
  require 0 <= done < slots.size, are_open_slots(slots, terms, required)
  require are_all_from(before, terms, required, slots[..done])
  require are_extended(before, after, slots[done])
  require every at in slots[done] { has_each_with(at, before, after, terms) }

  claim are_all_from(after, terms, required, slots[..done + 1])

  prove every at: Size {
    is_in_slots(at, slots[..done + 1]) == (is_in_slots(at, slots[..done]) or slots[done].has(at))
  }

  // A package that fills this slot was listed before without that proposal, which was then added.
  prove every package: List<Size> {
    if terms.allow(package) and is_from(package, required, slots[..done + 1]) {
      is_among(package, after)
    }
  } by {
    if package.find_where(at => slots[done].has(at)) is some(row) {
      rest = package.without(row)
      prove has_room(terms, required, package[row])
      dropping_is_allowed(terms, package, row)
      prove is_from(rest, required, slots[..done])
      listed_again(package, row, before, after, terms)
    }
  }
}

proof fn listed_again(
  package: [Size],
  row: Int,
  before: [List<Size>],
  after: [List<Size>],
  terms: Terms,
) {
  require 0 <= row < package.size, is_among(package.without(row), before)
  require terms.cost(package) <= terms.budget, has_each_with(package[row], before, after, terms)

  claim is_among(package, after)

  if before.first_where(listed => is_permutation(package.without(row), listed)) is some(listed) {
    prove is_permutation(package, listed + [package[row]])
    prove terms.cost(listed) == terms.cost(package.without(row))
  }
}

proof fn every_slot_is_enough(
  members: [List<Size>],
  terms: Terms,
  required: [Size],
  slots: [List<Size>],
) {
  require are_open_slots(slots, terms, required), are_all_from(members, terms, required, slots)

  claim every package: List<Size> {
    if terms.allow(package) { is_among(package, members) }
  }
}

pub proof fn order_is_ignored(terms: Terms, package: [Size], same: [Size]) {
  require is_permutation(package, same), terms.allow(same)

  claim terms.allow(package) and terms.cost(package) == terms.cost(same)
  claim terms.in_order(package) == terms.in_order(same)

  filter_same(
    range_list(0, terms.offers.size),
    at => includes(package, at),
    at => includes(same, at),
  )
}

proof fn sorted_is_in_order(terms: Terms, package: [Size]) {
  require terms.allow(package), every i in 1..package.size { package[i - 1] <= package[i] }

  claim package == terms.in_order(package)

  prove every at in package {
    range_list(0, terms.offers.size)[at] == at and includes(package, at)
  }

  same_members_sorted<Int>(package, terms.in_order(package), (a, b) => a < b)
}
