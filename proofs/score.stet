// Why a chord has the same intervals, in the same order, wherever it stands.

part of score

pub proof fn same_intervals(piece: [Chord], at: Size, other: [Chord]) {
  require at < piece.size, other.first() == piece[at]

  spec later = intervals_in(piece, at)
  spec opening = intervals_in(other, 0)
  spec moved = opening.map(interval => Interval { ..interval, chord: at })
  claim later == moved

  prove every interval in later { opening.has(Interval { ..interval, chord: 0 }) }
  same_members_sorted(later, moved, is_listed_before)
}
