// The surfaces that are lined, what they cost, and what that does to the sound.
import json { Json }
import ../geometry { Point }
import ../hall { Surface }
import ../reflection { Path }

pub data Lining { names: Set<Text> }
pub Lining is Json

pub fn bare() -> Lining { Lining { names: Set() } }

pub fn Lining.has(self, surface: Surface) -> Bool { @names.has(surface.name) }

pub fn Lining.plus(self, surface: Surface) -> Lining {
  var names = @names
  names.add(surface.name)
  Lining { names }
}

pub fn Lining.surfaces(self) -> List<Surface> { hall.surfaces.filter(surface => @has(surface)) }

// Costs are in decimetres.
pub fn Lining.cost(self) -> Int { hall.surfaces.sum(surface => @spent_on(surface)) }

fn Lining.spent_on(self, surface: Surface) -> Cost {
  if @has(surface) { cost_of(surface) } else { 0 }
}

// The hall's coordinates allow no longer surface, so no sum of costs can overflow.
pub type Cost = Int where 0 <= it <= 708

// A surface costs its length, to the nearest decimetre.
pub fn cost_of(surface: Surface) -> Cost {
  spec squared = surface.edge.squared_length()
  claim result >= 1
  claim (2 * result - 1) * (2 * result - 1) <= 4 * squared < (2 * result + 1) * (2 * result + 1)

  halves = (4 * surface.edge.squared_length()).isqrt()
  (halves + 1) / 2
}

// Every reflection that reaches the listener. A lined surface is still solid, so these are the bare
// hall's paths, less its own.
pub fn Lining.paths_between(self, speaker: Point, listener: Point) -> List<Path> {
  claim result == reflection.paths_between(speaker, listener).filter(it => not @has(it.surface))

  reflection.paths_between(speaker, listener).filter(path => not @has(path.surface))
}

pub spec fn is_part_of(less: Lining, more: Lining) -> Bool {
  every name in less.names { more.names.has(name) }
}

pub proof fn more_lining_costs_no_less(less: Lining, more: Lining) {
  require is_part_of(less, more)
  claim less.cost() <= more.cost()

  sum_le(hall.surfaces, surface => less.spent_on(surface), surface => more.spent_on(surface))
}
