// The tests number these from -1.
const sample_revisions: List<Revision> =
  ["latest", "v0", "v1", "v2"].map(folder => revisions.of_folder(folder))

fn offer(start: Int, end: Int, revision: Int, rank: Size = 0) -> Offer {
  Offer { span: Span { start, end }, revision: sample_revisions[revision + 1], rank }
}

fn piece(start: Int, end: Int, source: Size?) -> Piece {
  Piece { span: Span { start, end }, source }
}

test "a newer file cuts an older one in two" {
  offers = [offer(10, 40, revision: 1), offer(20, 30, revision: 2)]
  pieces = choose(offers, Span { start: 0, end: 50 })
  expect pieces == [
    piece(0, 10, none),
    piece(10, 20, 0),
    piece(20, 30, 1),
    piece(30, 40, 0),
    piece(40, 50, none),
  ]
  expect overlaps(offers, pieces)
    == [Overlap { span: Span { start: 20, end: 30 }, winner: 1, loser: 0 }]
}

test "an older file doesn't interrupt a newer one" {
  offers = [offer(10, 40, revision: 2), offer(20, 30, revision: 1)]
  expect choose(offers, Span { start: 15, end: 35 }) == [piece(15, 35, 0)]
}

test "a better-ranked file cuts another in two, unless it's older" {
  (far, period) = (offer(10, 40, revision: 2, rank: 1), Span { start: 10, end: 40 })
  expect choose([far, offer(20, 30, revision: 2, rank: 0)], period)
    == [piece(10, 20, 0), piece(20, 30, 1), piece(30, 40, 0)]
  expect choose([far, offer(20, 30, revision: 1, rank: 0)], period) == [piece(10, 40, 0)]
}

expect choose([], Span { start: 1, end: 3 }) == [piece(1, 3, none)]
expect choose([offer(0, 9, revision: 1)], Span { start: 3, end: 3 }).is_empty()

type Small = Int where 0 <= it <= 12
type FewRevisions = Int where -1 <= it <= 2
type FewRanks = Int where 0 <= it <= 2

test "matches a choice that's made one step at a time" (
  drawn: List<(Small, Small, FewRevisions, FewRanks)>,
  period_start: Small,
  period_count: Small,
) {
  by_start = drawn.sorted_by(each_offer => each_offer.0)
  offers = by_start.map(
    ((start, extra, revision, rank)) => offer(start, start + extra + 1, revision, rank)
  )
  period = Span { start: period_start, end: period_start + period_count }

  var expected_sources = List<Size?>(), expected_losses = List<(Int, Int, Int)>()
  for step in period.start..period.end {
    holders = List
      .filled_by(offers.size, i => Size(i))
      .filter(i => offers[i].span.start <= step and step < offers[i].span.end)
      .sorted_by(i => (-by_start[i].2, offers[i].rank, i))
    expected_sources.push(holders.first())
    for at in 1..holders.size { expected_losses.push((step, holders[0], holders[at])) }
  }

  pieces = choose(offers, period)
  expect pieces.flat_map(each_piece => List.filled(each_piece.span.count(), each_piece.source))
    == expected_sources
  expect pieces.size == expected_sources.chunks_by(source => source).size

  var losses = List<(Int, Int, Int)>()
  for overlap in overlaps(offers, pieces) {
    for step in overlap.span.start..overlap.span.end {
      losses.push((step, overlap.winner, overlap.loser))
    }
  }

  expect losses.sorted() == expected_losses.sorted()
}
