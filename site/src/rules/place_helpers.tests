// The places that tests put people in.
import ./seating { Place, Seating }

pub const minbar = Place { level: :minbar, x: 10 }

pub fn on_floor(x: Int) -> Place { Place { level: :floor, x } }

// Every pair of places, including those where the two people share one.
pub fn every_seating() -> List<Seating> {
  seating.places.flat_map(speaker => seating.places.map(listener => Seating { speaker, listener }))
}

expect Set.of(every_seating()).size == 91 * 91
