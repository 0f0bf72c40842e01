// What each place hears of one speaker. The paths are only worked out for the bare hall, since
// lining can do nothing but take some away.
import ../hall { Surface }
import ../reflection
import ../seating { Place, Seating }
import ../timing { Journey }
import ./lining { Lining }

pub table Hearing | label: Str {
  clear           | "Clear"
  echo            | "Echo"
  cut_off         | "Cut off"
}

// The surfaces that send a place an echo in the bare hall, and those whose sound comes early.
pub data Seat {
  key place: Place,
  has_direct_sound: Bool,
  echoes: List<Surface>,
  early: List<Surface>,
}

pub fn Seat.new(people: Seating) -> Seat {
  paths = reflection.paths_between(people.mouth(), people.ear())
  var echoes = List<Surface>(), early = List<Surface>()
  for path in paths {
    if Journey(path).is_echo() { echoes.push(path.surface) } else { early.push(path.surface) }
  }

  has_direct_sound = reflection.is_in_sight(people.mouth(), people.ear())
  Seat { place: people.listener, has_direct_sound, echoes, early }
}

pub fn Seat.hearing(self, lined: Lining) -> Hearing {
  if @echoes.any(surface => not lined.has(surface)) { return :echo }
  if @has_direct_sound or @early.any(surface => not lined.has(surface)) { :clear } else { :cut_off }
}

pub data Congregation { seats: List<Seat> }

pub fn Congregation.new(speaker: Place) -> Congregation {
  others = seating.places.filter(place => place != speaker)
  Congregation { seats: others.map(listener => Seat(Seating { speaker, listener })) }
}

pub fn Congregation.count(self, lined: Lining, hearing: Hearing) -> Int {
  @seats.count(seat => seat.hearing(lined) == hearing)
}

// How many places get a surface's echo in the bare hall, and how many get its sound early.
pub data Source { surface: Surface, echoes: Int, early: Int }

// Each surface that sends an echo or is lined, with the most echoes first and ties by name.
pub fn Congregation.sources(self, lined: Lining) -> List<Source> {
  hall.surfaces
    .map(surface => @source(surface))
    .filter(source => source.echoes > 0 or lined.has(source.surface))
    .sorted_by(source => (-source.echoes, source.surface.name[..]))
}

fn Congregation.source(self, surface: Surface) -> Source {
  Source {
    surface,
    echoes: @seats.count(seat => seat.echoes.has(surface)),
    early: @seats.count(seat => seat.early.has(surface)),
  }
}
