// Values that the tests of treating the hall share.
import ../hall
import ../seating { Place }
import ./lining { Lining }

pub const minbar = Place { level: :minbar, x: 10 }

pub fn on_floor(x: Int) -> Place { Place { level: :floor, x } }

pub fn lining_of(names: [Text]) -> Lining {
  Lining { names: Set.of(names.map(name => hall.surface_named(name).name)) }
}
