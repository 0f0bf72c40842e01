// What each place hears of one speaker. The paths are only worked out for the bare hall, since
// lining can do nothing but take some away.
import ../hall { Surface }
import ../reflection { Path }
import ../seating { Place, Seating }
import ../timing { Journey }
import ./lining { Lining }

part proofs/congregation

pub table Hearing | label: Str {
  clear           | "Clear"
  echo            | "Echo"
  cut_off         | "Cut off"
}

// The surfaces that send a place an echo in the bare hall, and those whose sound comes early.
pub type Seat {
  pub readonly key place: Place,
  pub readonly has_direct_sound: Bool,
  pub readonly echoes: List<Surface>,
  pub readonly early: List<Surface>,
}
  claim every surface in @echoes { hall.surfaces.has(surface) }

// What the open hall shows of a place: its paths, and whether the direct sound is blocked.
spec fn hearing_from(paths: [Path], is_in_sight: Bool) -> Hearing {
  if any path in paths { is_late(path) } { return :echo }
  if not is_in_sight and paths.is_empty() { :cut_off } else { :clear }
}

spec fn is_late(path: Path) -> Bool {
  opaque
  Journey(path).delay_ms >= 50
}

pub fn Seat.new(people: Seating) -> Seat {
  claim result.place == people.listener

  // However the hall is lined, the mark agrees with the open hall.
  claim every lined: Lining {
    result.hearing(lined) == hearing_from(
      lined.paths_between(people.mouth(), people.ear()),
      reflection.is_in_sight(people.mouth(), people.ear()),
    )
  }

  paths = reflection.paths_between(people.mouth(), people.ear())
  var echoes = List<Surface>(), early = List<Surface>()
  for done, path in paths {
    invariant are_split(paths[..done], echoes, early)

    if Journey(path).is_echo() { echoes.push(path.surface) } else { early.push(path.surface) }
  }

  has_direct_sound = reflection.is_in_sight(people.mouth(), people.ear())
  seat = Seat { place: people.listener, has_direct_sound, echoes, early }
  prove every lined: Lining {
    seat.hearing(lined)
      == hearing_from(paths.filter(it => not lined.has(it.surface)), has_direct_sound)
  } by {
    mark_follows_paths(seat, paths, lined)
  }

  seat
}

pub fn Seat.hearing(self, lined: Lining) -> Hearing {
  if @echoes.any(surface => not lined.has(surface)) { return :echo }
  if @has_direct_sound or @early.any(surface => not lined.has(surface)) { :clear } else { :cut_off }
}

// Every place but the speaker's, as if each had someone in it.
pub data Congregation { seats: List<Seat> }

pub fn Congregation.new(speaker: Place) -> Congregation {
  claim result.seats.map(seat => seat.place) == seating.places.filter(place => place != speaker)
  claim every seat in result.seats { seat == Seat(Seating { speaker, listener: seat.place }) }

  others = seating.places.filter(place => place != speaker)
  Congregation { seats: others.map(listener => Seat(Seating { speaker, listener })) }
}

pub fn Congregation.count(self, lined: Lining, hearing: Hearing) -> Int {
  @seats.count(seat => seat.hearing(lined) == hearing)
}

// How many places get a surface's echo in the bare hall, and how many get its sound early.
pub data Source { surface: Surface, echoes: Int, early: Int }

// Each surface that sends an echo or is lined, with the most echoes first and ties by name.
pub fn Congregation.sources(self, lined: Lining) -> List<Source> {
  claim every source in result {
    source.echoes == @seats.count(seat => seat.echoes.has(source.surface))
      and source.early == @seats.count(seat => seat.early.has(source.surface))
      and (source.echoes > 0 or lined.has(source.surface))
  }

  claim every surface in hall.surfaces {
    if lined.has(surface) or @seats.any(seat => seat.echoes.has(surface)) {
      result.any(source => source.surface == surface)
    }
  }

  claim every i in 1..result.size { result[i - 1].echoes >= result[i].echoes }

  hall.surfaces
    .map(surface => @source(surface))
    .filter(source => source.echoes > 0 or lined.has(source.surface))
    .sorted_by(source => (-source.echoes, source.surface.name[..]))
}

fn Congregation.source(self, surface: Surface) -> Source {
  Source {
    surface,
    echoes: @seats.count(seat => seat.echoes.has(surface)),
    early: @seats.count(seat => seat.early.has(surface)),
  }
}
