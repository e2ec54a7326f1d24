// Why a chord that ignores the past is tuned as it would be if it opened a piece.

part of tuning

pub proof fn tuned_alike(
  later: Tuning,
  opening: Tuning,
  piece: [Chord],
  at: Size,
  other: [Chord],
  limits: Limits,
  weigh: fn([Chord], Interval) -> Weight,
  weigh_other: fn([Chord], Interval) -> Weight,
  tolerance: Limit,
) {
  require at < piece.size, is_struck_afresh(piece[at]), other.first() == piece[at]
  require every interval: Interval {
    identical(weigh_other(other, interval), weigh(piece, Interval { ..interval, chord: at }))
  }

  require later.ignores_the_past(piece, at, limits, weigh, tolerance)
  require opening.ignores_the_past(other, 0, limits, weigh_other, tolerance)
  claim later.offsets == opening.offsets and later.drift == opening.drift

  score.same_intervals(piece, at, other)
  place_is_ignored(
    piece[at].fixed_offsets(),
    intervals_in(piece, at).map(interval => Wish { interval, weight: weigh(piece, interval) }),
    intervals_in(other, 0).map(interval => Wish { interval, weight: weigh_other(other, interval) }),
    limits,
    tolerance,
  )
}

// A wish says which chord it's in, but the search isn't told.
proof fn place_is_ignored(
  fixed: [Cents?],
  later: [Wish],
  opening: [Wish],
  limits: Limits,
  tolerance: Limit,
) {
  require limits.reach().have_room_for(fixed)
  require every wish in later {
    wish.interval.lower < fixed.size and wish.interval.upper < fixed.size
  }

  require later.size == opening.size
  require every i, wish in opening {
    identical(wish.weight, later[i].weight)
      and wish.interval == Interval { ..later[i].interval, chord: 0 }
  }

  claim if tune(fixed, later, LeadIn.afresh(), limits, tolerance) returns a {
    if tune(fixed, opening, LeadIn.afresh(), limits, tolerance) returns b {
      a.offsets == b.offsets and a.drift == b.drift
    }
  }

  unfold tune
  prove identical(later.map(wish => wish.stretch()), opening.map(wish => wish.stretch()))
}
