import random
import ../place_helpers { minbar, on_floor }
import ./helpers { counts, lining_of }
import ./lining { bare }

test "a place is only clear once every echo that it hears is lined" {
  congregation = Congregation(minbar)
  expect counts(congregation, bare()) == (31, 59, 0)
  expect counts(congregation, lining_of(["Dome facet 6"])) == (31, 59, 0)
  expect counts(congregation, lining_of(["Dome facet 6", "Rear wall, low"])) == (61, 29, 0)
}

fn cut_off(congregation: Congregation, lined: Lining) -> List<Place> {
  congregation.seats.filter(seat => seat.hearing(lined) == :cut_off).map(seat => seat.place)
}

test "a place that heard only an echo is cut off by lining it, and not clear" {
  (congregation, lined) = (Congregation(on_floor(45)), lining_of(["Dome facet 4"]))
  gallery = [325, 330, 335, 340, 345, 350].map(x => Place { level: :lower_gallery, x })
  expect counts(congregation, bare()) == (18, 67, 5)
    and cut_off(congregation, bare()) == gallery[1..]
  expect counts(congregation, lined) == (24, 60, 6) and cut_off(congregation, lined) == gallery
}

test "the sources have the most echoes first, and then the other lined surfaces by name" {
  sources = Congregation(minbar).sources(lining_of(["Floor", "Drum, rear", "Dome facet 5"]))
  expect sources.map(it => (it.surface.name, it.echoes)) == [
    ("Rear wall, low", 46),
    ("Dome facet 6", 17),
    ("Dome facet 5", 12),
    ("Lower gallery, front", 9),
    ("Rear half-dome, low", 8),
    ("Dome facet 4", 4),
    ("Drum, rear", 0),
    ("Floor", 0),
  ]
  expect sources[..6].map(it => it.early) == [9, 0, 0, 0, 6, 3]
}

test "wherever the speaker is, each of the other places is marked as its own paths say" {
  set_time_limit(120s)
  var rng = random.new(1)
  for speaker in seating.places {
    var lined = bare()
    for surface in hall.surfaces {
      if rng.below(3) == 0 { lined = lined.plus(surface) }
    }

    seats = Congregation(speaker).seats
    expect Set.of(seats.map(it => it.place) + [speaker]).size == 91 and seats.size == 90
    for seat in seats {
      people = Seating { speaker, listener: seat.place }
      delays = lined.paths_between(people.mouth(), people.ear()).map(it => Journey(it).delay_ms)
      is_blocked = not reflection.is_in_sight(people.mouth(), people.ear())
      expect (seat.hearing(lined) == :echo) == delays.any(ms => ms >= 50)
      expect (seat.hearing(lined) == :cut_off) == (is_blocked and delays.is_empty())
    }
  }
}
