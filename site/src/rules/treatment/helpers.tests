// Values that the tests of treating the hall share.
import ../hall
import ./congregation { Congregation }
import ./lining { Lining }

pub fn lining_of(names: [Text]) -> Lining {
  Lining { names: Set.of(names.map(name => hall.surface_named(name).name)) }
}

// These are the places that are clear, that hear an echo, and that are cut off.
pub fn counts(congregation: Congregation, lined: Lining) -> (Int, Int, Int) {
  (
    congregation.count(lined, :clear),
    congregation.count(lined, :echo),
    congregation.count(lined, :cut_off),
  )
}
