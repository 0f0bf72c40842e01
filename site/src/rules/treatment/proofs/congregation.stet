// The lemma behind the claim that a mark agrees with the open hall.
part of congregation

// The two lists have the surfaces of the late paths and of the others, and nothing else.
spec fn are_split(paths: [Path], echoes: [Surface], early: [Surface]) -> Bool {
  every path in paths {
    if is_late(path) { echoes.has(path.surface) } else { early.has(path.surface) }
  }
    and every surface in echoes {
      any path in paths { path.surface == surface and is_late(path) }
    }
    and every surface in early {
      any path in paths { path.surface == surface }
    }
}

proof fn mark_follows_paths(seat: Seat, paths: [Path], lined: Lining) {
  require are_split(paths, seat.echoes, seat.early)

  spec heard = paths.filter(it => not lined.has(it.surface))
  claim seat.hearing(lined) == hearing_from(heard, seat.has_direct_sound)
}
