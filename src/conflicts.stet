// Decides whether the files that are chosen for a series leave any doubt, by overlapping others or
// by being stamped in different ways. findings.stet has the words for it.
import ./coverage { Overlap, Piece }
import ./names { ListedFile }
import ./series { Series }

pub spec fn loses_a_step(
  loser: ListedFile,
  winner: ListedFile,
  one: Series,
  pieces: [Piece],
) -> Bool {
  opaque

  any piece in pieces, index, file in one.files {
    file.listed == loser
      and coverage.meet(file.span, piece.span)
      and piece.source is some(source)
      and source != index
      and source < one.files.size
      and one.files[source].listed == winner
  }
}

pub fn overlaps(one: Series, pieces: [Piece]) -> List<Overlap> {
  proved require coverage.are_in_order(pieces)
  claim every winner: ListedFile, loser: ListedFile {
    if loses_a_step(loser, winner, one, pieces) {
      any loss in result {
        one.files.get(loss.winner)?.listed == winner and one.files.get(loss.loser)?.listed == loser
      }
    }
  }

  coverage.overlaps(one.offers(), pieces)
}

// What can be said of the file that loses an overlap.
pub type Outcome =
  | replaced   // Its revision is known to be older.
  | outranked  // It has the winner's known revision, and a worse rank.
  | unsettled  // Nothing says that it's the right one to lose.

pub fn outcome_of(one: Series, overlap: Overlap) -> Outcome {
  winner = one.files[overlap.winner]
  loser = one.files[overlap.loser]

  // A file with no revision loses, but it may be the newer one.
  if loser.listed.revision is :unknown { return :unsettled }

  match loser.listed.revision.compared_with(winner.listed.revision) {
    :older => :replaced
    :same if winner.rank < loser.rank => :outranked
    :same | :newer => :unsettled
  }
}

// The file that wins the earliest step, and the first winner that's stamped otherwise.
pub data MixedStamps { earliest: read ListedFile, other: read ListedFile }

// A stamp of 00:00 may be for the hours before it or after it, and a name doesn't say which. So
// files that are stamped differently can't be trusted to fit together.
pub fn mixed_stamps(one: Series, pieces: [Piece]) -> MixedStamps? {
  claim (result is none) == one.is_stamped_alike(pieces)

  axis = one.axis()
  winners = pieces.filter_map(piece => piece.source)
  earliest = one.files[try winners.first()].listed
  stamping = axis.offset_of(earliest.first)
  other =
    try winners.first_where(index => axis.offset_of(one.files[index].listed.first) != stamping)
  MixedStamps { earliest, other: one.files[other].listed }
}
