import ../place_helpers { minbar, on_floor }
import ../seating { Place }
import ./helpers { counts, lining_of }
import ./lining { bare, cost_of }

fn expect_best(
  speaker: Place,
  budget: Budget,
  names: [Text],
  cost: Int,
  expected: (Int, Int, Int),
) {
  congregation = Congregation(speaker)
  best = best_lining(congregation, budget)
  expect best == lining_of(names) and best.cost() == cost and counts(congregation, best) == expected
}

test "the best plan isn't always the surfaces with the most echoes" {
  names: List<Text> = [
    "Rear wall, low",
    "Dome facet 6",
    "Lower gallery, front",
    "Rear half-dome, low",
  ]
  expect_best(minbar, 12, names, 117, (74, 16, 0))
}

test "the best plan can use all of the budget, or none of it" {
  names: List<Text> = [
    "Rear wall, low",
    "Front half-dome, middle",
    "Front half-dome, crown",
    "Platform, front edge",
  ]
  expect_best(on_floor(45), 12, names, 120, (50, 35, 5))
  expect_best(on_floor(45), each(3, 0), [], 0, (18, 67, 5))
}

test "the best plan leaves an echo where lining it would only cut places off" {
  speaker = Place { level: :platform, x: 165 }
  expect_best(speaker, 12, ["Qibla wall", "Dome facet 3"], 110, (25, 65, 0))

  congregation = Congregation(speaker)
  all = congregation.sources(bare()).map(source => source.surface.name)
  expect_best(speaker, 50, all.filter(name => name != "Minbar riser 5"), 337, (69, 16, 5))
  expect counts(congregation, lining_of(all)) == (69, 0, 21)
}

// For each budget, the most places that a choice of sources leaves clear, and the least it costs.
fn plain_bests(congregation: Congregation) -> List<(Int, Int)> {
  sources = congregation.sources(bare()).map(source => source.surface)
  expect sources.size <= 13
  var bests = List.filled(51, (0, 0))
  for choice in 0..1 << sources.size {
    var lined = bare(), cost = 0
    for bit, surface in sources {
      if (choice >> bit) % 2 == 0 { continue }
      lined = lined.plus(surface)
      cost += cost_of(surface)
    }

    clear = congregation.count(lined, :clear)
    for budget, edit best in bests {
      is_better = clear > best.0 or (clear == best.0 and cost < best.1)
      if cost <= 10 * budget and is_better { best = (clear, cost) }
    }
  }

  bests
}

test "for every speaker, the best plan does as well as trying each choice in turn" {
  set_time_limit(180s)
  for i, speaker in seating.places {
    congregation = Congregation(speaker)
    bests = plain_bests(congregation)
    for budget in [i % 12, 12, 13 + i % 37, 50] {
      best = best_lining(congregation, budget)
      expect (congregation.count(best, :clear), best.cost()) == bests[budget]
    }
  }
}
