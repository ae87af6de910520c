import random
import system { FakeDisk }
import ./layers { Kind, Layer }
import ./mixing { ByPeriod, Hours, Penalty, Period, Weights }
import ./packages { Offer, Terms }
import ./plain_packages
import ./quieting { Measure }
import ./rules { LevelRule }
import ./levels { Decibels }

with Fs, Disk, FileInfo, FileControl = FakeDisk.new()

// A street has these residents. Its first cell needs 1 dB taken off to be below 55, its second
// 2 dB, and so on.
const street: [Int; 6] = [1, 1, 2, 0, 3, 1]

fn row(name: Str, kind: Kind, word: fn(Int) -> Text) -> Layer {
  words = List.filled_by(street.size, word).join(" ")
  Fs.files[name] =
    "ncols {street.size} nrows 1 xllcorner 0 yllcorner 0 cellsize 1 {words}".into_bytes()
  Layer.open("./{name}", kind)
}

fn street_with(areas: [List<Int>]) -> Layers {
  var all: List<Layer> = [row("people", :residents, cell => "{street[cell]}")]
  for period in Period.all {
    all.push(row(period.name, Kind.levels(:road, period, LevelRule(none)), cell => "{55 + cell}.5"))
  }

  for at, flags in areas {
    all.push(row("{at}", :area("{at}"), cell => "{flags[cell]}"))
  }

  hours = ByPeriod<Hours> { day: 12, evening: 4, night: 8 }
  Layers(all, Weights(hours, ByPeriod<Penalty> { day: 0, evening: 0, night: 0 }))
}

// The numbers are small, so that every kind of tie is common.
test "the choice is the best of all the allowed packages" (seed: u32) {
  var rng = random.new(seed)
  offers = List.filled_by(rng.below(9), _ => Offer {
    cost: rng.below(3),
    group: if rng.below(3) == 0 { "{rng.below(2)}" } else { none },
    is_required: rng.below(10) == 0,
  })

  terms = Terms { offers, budget: rng.below(8) }
  less = offers.map(_ => 1 + rng.below(3))
  areas = offers.map(_ => street.map(_ => Int(rng.below(4) > 0)))
  expected = plain_packages.allowed(terms).min_by(package => {
    (
      -plainly_helped(package, less, areas),
      plain_packages.cost(terms, package),
      package.size,
      List.filled_by(offers.size, at => not package.has(at)),
    )
  }) else return

  proposals = List.filled_by(offers.size, at => Proposal {
    name: "{at}",
    measures: [
      Measure { source: :road, reduction_db: Decibels.units(100 * less[at]), area: "{at}" },
    ],
  })

  chosen = choose(street_with(areas), proposals, packages.list_allowed(terms), 55)
  expect chosen.alone.proposals == expected.map(at => proposals[at])
  expect chosen.cost == plain_packages.cost(terms, expected)
  expect chosen.helped == plainly_helped(expected, less, areas)
  expect chosen.without
    == expected.map(dropped => plainly_helped(expected.filter(at => at != dropped), less, areas))
}

fn plainly_helped(package: [Size], less: [Int], areas: [List<Int>]) -> Int {
  var total = 0
  for cell, people in street {
    if package.sum(at => less[at] * areas[at][cell]) > cell { total += people * 1_000_000 }
  }

  total
}
