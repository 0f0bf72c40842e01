// One syllable in slow motion, travelling along every path at once.
import icons { Icon }
import ../picture/marks { Pin }
import ../picture/plane { Face, Vector, at, at_exact }
import ../rules/reflection { Path }
import ../rules/timing { Journey }
import ./sound

// This is about twenty times slower than sound.
const decimetres_per_second = 170.0

// An arrival's ripple lasts while the pulse goes this many decimetres further.
const ripple_length = 70.0

// How many decimetres the pulse has gone, while it's playing.
var travelled: F64? = none

fn decimetres(micrometres: Int) -> F64 { F64(micrometres) / F64(timing.micrometres_per_decimetre) }

action watch(journeys: List<Journey>) {
  restart if running

  end = decimetres(journeys.map(it => it.full()).max() else 0) + ripple_length
  began = await Window.next_frame()
  loop {
    distance = (await Window.next_frame() - began) / 1000.0 * decimetres_per_second
    if distance > end { break }
    @travelled = distance
  }

  @travelled = none
}

// A pulse is only ever shown for the paths that it set out on, so new ones stop it.
pub view Controls(paths: List<Path>) {
  live journeys = paths.map(path => Journey(path))
  live has_direct = sound.has_direct_sound(paths)

  task reset {
    restart on paths

    watch.stop()
    @travelled = none
  }

  <div class="controls">
    <button class="small" disabled={paths.is_empty()} on.click={watch(@journeys)}>
      <Icon name={icons.play}/>"Slow motion"
    </button>
    <button
      class="small"
      disabled={paths.is_empty() or sound.listen.running}
      on.click={sound.listen(paths)}
    >
      <Icon name={icons.volume_2}/>"Listen"
    </button>
    if sound.listen.running {
      <span class="clock">
        "A knock alone, then {if @has_direct { "with" } else { "just" }} its reflections"
      </span>
    } else if @travelled is some(distance) and @journeys.first() is some(journey) {
      <span class="clock">{clock(distance - decimetres(journey.direct), @has_direct)}</span>
    }
  </div>
}

fn clock(past_direct: F64, has_direct: Bool) -> Text {
  if past_direct < 0.0 {
    return if has_direct { "The direct sound is on its way" } else { "The direct sound is blocked" }
  }

  ms = past_direct * 100.0 / F64(timing.metres_per_second)
  "{ms.to_fixed(0)} ms after the direct sound{if has_direct { "" } else { " would have come" }}"
}

// With `has_twin`, a second pulse sets out from the mirrored speaker, and meets the first at the
// bounce.
pub view Pulse(path: Path, has_twin: Bool) {
  live journey = Journey(path)

  distance = @travelled else return
  (outward, full) = (decimetres(@journey.outward), decimetres(@journey.full()))

  if distance < outward {
    place = between(at(path.speaker), at_exact(path.bounce), distance / outward)
    <Pin class="pulse" place={place}><circle r="2.6"/></Pin>
    if has_twin {
      <Pin class="twin" place={Face(path.surface.edge).mirrored(place)}><circle r="2.6"/></Pin>
    }
  } else if distance < full {
    share = (distance - outward) / (full - outward)
    <Pin class="pulse" place={between(at_exact(path.bounce), at(path.listener), share)}>
      <circle r="2.6"/>
    </Pin>
  } else if distance < full + ripple_length {
    share = (distance - full) / ripple_length
    <Pin class="ripple" place={at(path.listener)}>
      <circle r={3.0 + 16.0 * share} opacity={1.0 - share}/>
    </Pin>
  }
}

fn between(from: Vector, to: Vector, share: F64) -> Vector { from + (to - from) * share }
