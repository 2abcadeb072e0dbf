// Chooses a file for each step of a period. Steps are just numbers here.
import ./revisions { Revision }
import ./spans { Span }

// What one file has to offer. A lower rank is better.
pub data Offer { span: Span, revision: read Revision, rank: Size }

// Steps in a row that come from one offer, which `source` is the index of, or that are missing.
pub data Piece { span: Span, source: Size? }

// The piece is missing only if nobody offers any of it. Otherwise its source has all of it, and
// nothing newer has any of it, nor anything that's as new and better ranked.
pub spec fn is_well_chosen(piece: Piece, offers: [Offer]) -> Bool {
  match piece.source {
    none => every offer in offers { not meet(offer.span, piece.span) }
    some(source) => source < offers.size
      and offers[source].span.start <= piece.span.start
      and piece.span.end <= offers[source].span.end
      and every offer in offers {
        if meet(offer.span, piece.span) { cannot_beat(offer, offers[source]) }
      }
  }
}

spec fn cannot_beat(offer: Offer, other: Offer) -> Bool {
  opaque

  offer.revision.value() < other.revision.value()
    or (offer.revision.value() == other.revision.value() and offer.rank >= other.rank)
}

pub spec fn meet(a: Span, b: Span) -> Bool { max(a.start, b.start) < min(a.end, b.end) }

// Each step of the period is in exactly one piece, and no other step is in any.
pub spec fn divides(pieces: [Piece], period: Span) -> Bool {
  every step: Int {
    pieces.count(piece => piece.span.has(step)) == if period.has(step) { 1 } else { 0 }
  }
}

// No piece is empty, and each starts where the one before it ends.
pub spec fn are_in_order(pieces: [Piece]) -> Bool {
  (every piece in pieces { piece.span.start < piece.span.end })
    and every i in 1..pieces.size { pieces[i - 1].span.end == pieces[i].span.start }
}

// Returns the period's pieces in order. Between offers of one revision, the best-ranked wins, and
// then the earlier in the list.
pub fn choose(offers: [Offer], period: Span) -> List<Piece> {
  proved require every i in 1..offers.size { offers[i - 1].span.start <= offers[i].span.start }
  claim divides(result, period)
  claim every chosen in result { is_well_chosen(chosen, offers) }
  claim are_in_order(result)

  var pieces = List<Piece>(), at = period.start
  var open = List<Size>(), next = 0  // The offers that have step `at`, and the first that's later.
  while at < period.end {
    // The pieces so far are a right answer for the steps before `at`.
    invariant divides(pieces, Span { start: period.start, end: at })
      and every done in pieces { is_well_chosen(done, offers) }
    invariant if pieces.last() is some(last) { last.span.end == at }

    while next < offers.size and offers[next].span.start <= at {
      invariant every index in open { index < next and offers[index].span.start <= at }
      invariant every index in 0..next { offers[index].span.end <= at or open.has(index) }

      open.push(next)
      next += 1
    }

    open.retain(index => offers[index].span.end > at)
    source = winner_among(open, offers)

    // The choice stands until its source ends or another offer starts.
    var end = period.end
    if source is some(index) { end = min(end, offers[index].span.end) }
    if next < offers.size { end = min(end, offers[next].span.start) }

    piece = Piece { span: Span { start: at, end }, source }
    prove is_well_chosen(piece, offers)
    add_piece(edit pieces, piece)
    at = end
  }

  pieces
}

// Returns the first of these indexes whose offer no other's beats.
fn winner_among(open: [Size], offers: [Offer]) -> Size? {
  proved require every index in open { index < offers.size }
  claim match result {
    some(winner) => open.has(winner)
      and every index in open { cannot_beat(offers[index], offers[winner]) }
    none => open.is_empty()
  }

  var leader = try open.first()
  for index in open[1..] {
    if offers[index].beats(offers[leader]) { leader = index }
  }

  leader
}

fn Offer.beats(self, other: Offer) -> Bool {
  match @revision.compared_with(other.revision) {
    :newer => true
    :same => @rank < other.rank
    :older => false
  }
}

// Lengthens the last piece instead, if it has the same source.
fn add_piece(edit pieces: List<Piece>, piece: Piece) {
  if edit pieces.last() is some(last) and last.source == piece.source {
    last.span = Span { start: last.span.start, end: piece.span.end }
  } else {
    pieces.push(piece)
  }
}

// Steps that the offer `loser` has, but that come from `winner`.
pub data Overlap { span: Span, winner: Size, loser: Size }

// `pieces` is what `choose` gave for these offers. The result is in order of time.
pub fn overlaps(offers: [Offer], pieces: [Piece]) -> List<Overlap> {
  proved require are_in_order(pieces)
  claim every loser, offer in offers, piece in pieces {
    if meet(offer.span, piece.span) and piece.source is some(winner) and winner != loser {
      any overlap in result { overlap.winner == winner and overlap.loser == loser }
    }
  }

  var found = List<Overlap>()
  for loser, offer in offers {
    first = pieces.partition_point(piece => piece.span.end <= offer.span.start)
    for piece in pieces[first..] {
      (start, end) = (max(piece.span.start, offer.span.start), min(piece.span.end, offer.span.end))
      if start >= end { break }

      winner = piece.source else panic("a step that's offered isn't missing")
      if winner != loser {
        found.push(Overlap { span: Span { start, end }, winner, loser })
      }
    }
  }

  found.sort_by(overlap => overlap.span.start)
  found
}
