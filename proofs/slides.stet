// Why slides that follow a chord's ties are those of its held notes.

part of slides

pub proof fn ties_give_slides(
  slides: [Slide],
  ties: [Tie],
  progression: [Chord],
  at: Int,
  before: [Cents],
  offsets: [Cents],
  tolerance: Limit,
) {
  require 0 <= at < progression.size, lists_ties(ties, progression, at)
  require offsets.size == progression[at].notes.size
  require if at > 0 { before.size == progression[at - 1].notes.size }
  require follow_ties(slides, ties, before, offsets, tolerance)
  claim lists_slides(slides, progression, at, before, offsets, tolerance)
}
