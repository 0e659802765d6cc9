// Where each piece of an ingot lay. Distances are whole micrometers from the seed end.
import json { Json }
import server/store

// These are generous for a real ingot, and keep the work of amending one within a single change.
pub const max_length_um = 10_000_000
pub const max_pieces = 20_000
pub const max_test_slices = 100

pub type Distance = Int where 0 <= it <= max_length_um
pub type Length = Int where 1 <= it <= max_length_um
pub type PieceCount = Int where 1 <= it <= max_pieces

// Pieces of every kind are numbered together, from 1 at the seed end.
pub type PieceNumber = Int where 1 <= it <= max_pieces

pub type Kind = wafer | test_slice | scrap
pub Kind is Json

// A run of equal pieces, as a technician enters it. The saw loss follows each of them.
pub data Cut is Json {
  kind: Kind,
  thickness_um: Length,
  saw_loss_um: Distance,
  count: PieceCount = 1,
}

pub data Piece { kind: Kind, start_um: Distance, thickness_um: Length, saw_loss_um: Distance }

pub type Layout { pub readonly length_um: Length, pub readonly pieces: List<Piece> }
  // Wafers, test slices, scrap and saw losses add up exactly to the ingot's length.
  claim @pieces.sum(piece => piece.thickness_um + piece.saw_loss_um) == @length_um
  // The pieces begin at the seed end, and have only their saw losses between them.
  claim @pieces.size > 0 and @pieces[0].start_um == 0
  claim every i in 1..@pieces.size { follows(@pieces[i], @pieces[i - 1]) }

pub Layout is store.Row

fn follows(piece: Piece, previous: Piece) -> Bool {
  piece.start_um == previous.start_um + previous.thickness_um + previous.saw_loss_um
}

// So pieces lie in the order of their numbers, and no two overlap.
pub proof fn pieces_lie_in_order(located: Layout, i: Int, j: Int) {
  require 0 <= i < j < located.pieces.size
  claim located.pieces[i].start_um + located.pieces[i].thickness_um <= located.pieces[j].start_um

  if i + 1 < j { pieces_lie_in_order(located, i, j - 1) }
}

pub type Refusal = too_many_pieces | too_many_test_slices | wrong_total(Int)

// Locates every piece, given the cuts in order from the seed end.
pub fn lay_out(length_um: Length, cuts: [Cut]) -> Layout {
  claim succeeds
    == (cuts.sum(cut => cut.count * (cut.thickness_um + cut.saw_loss_um)) == length_um
      and cuts.sum(cut => cut.count) <= max_pieces
      and cuts.sum(cut => cut.test_slices()) <= max_test_slices)
  claim if succeeds { result.length_um == length_um }
  claim if succeeds { result.pieces.size == cuts.sum(cut => cut.count) }

  // Each piece has the kind and size that was entered for it.
  claim if succeeds {
    result.pieces.map(piece => piece.shape()) == cuts.flat_map(cut => cut.shapes())
  }

  if cuts.sum(cut => cut.count) > max_pieces { fail Refusal.too_many_pieces }
  if cuts.sum(cut => cut.test_slices()) > max_test_slices { fail Refusal.too_many_test_slices }
  total_um = cuts.sum(cut => cut.count * cut.pitch_um())
  if total_um != length_um { fail Refusal.wrong_total(total_um) }

  var pieces = List<Piece>(), start_um = 0
  for at, cut in cuts {
    invariant start_um == cuts[..at].sum(done => done.count * done.pitch_um())
    invariant reach(pieces, start_um)

    Cut { kind, thickness_um, saw_loss_um, count } = cut
    for made in 0..count {
      invariant start_um
        == cuts[..at].sum(done => done.count * done.pitch_um()) + made * cut.pitch_um()
      invariant pieces.map(piece => piece.shape())
        == cuts[..at].flat_map(done => done.shapes()) + cut.shapes()[..made]

      pieces.push(Piece { kind, start_um, thickness_um, saw_loss_um })
      start_um += cut.pitch_um()
    }
  }

  Layout { length_um, pieces }
}

// The pieces and their saw losses fill the ingot from the seed end up to `end_um`.
spec fn reach(pieces: [Piece], end_um: Int) -> Bool {
  last = pieces.last() else return end_um == 0
  pieces.sum(piece => piece.thickness_um + piece.saw_loss_um) == end_um
    and pieces[0].start_um == 0
    and last.start_um + last.thickness_um + last.saw_loss_um == end_um
    and every i in 1..pieces.size { follows(pieces[i], pieces[i - 1]) }
}

spec fn Piece.shape(self) -> (Kind, Length, Distance) { (@kind, @thickness_um, @saw_loss_um) }

spec fn Cut.shapes(self) -> [(Kind, Length, Distance)] {
  range_list(0, @count).map(_ => (@kind, @thickness_um, @saw_loss_um))
}

fn Cut.pitch_um(self) -> Int { @thickness_um + @saw_loss_um }

fn Cut.test_slices(self) -> Int {
  if @kind is :test_slice { @count } else { 0 }
}

// Returns none unless there's a piece with this number, and it's of this kind.
pub fn Layout.find(self, kind: Kind, number: PieceNumber) -> Piece? {
  piece = try @pieces.get(number - 1)
  if piece.kind == kind { piece } else { none }
}

// Whether the two have the same kinds of piece, from the seed end through this number.
pub fn Layout.has_same_kinds(self, other: Layout, through: Int) -> Bool {
  claim result == every i in 0..through { @pieces.get(i)?.kind == other.pieces.get(i)?.kind }

  for i in 0..through {
    if @pieces.get(i)?.kind != other.pieces.get(i)?.kind { return false }
  }

  true
}

pub data Totals is Json { wafers_um: Int, test_slices_um: Int, scrap_um: Int, saw_losses_um: Int }

pub fn Layout.totals(self) -> Totals {
  claim result.wafers_um + result.test_slices_um + result.scrap_um + result.saw_losses_um
    == @length_um

  var totals = Totals { wafers_um: 0, test_slices_um: 0, scrap_um: 0, saw_losses_um: 0 }
  for at, piece in @pieces {
    invariant totals.wafers_um + totals.test_slices_um + totals.scrap_um + totals.saw_losses_um
      == @pieces[..at].sum(done => done.thickness_um + done.saw_loss_um)

    totals.saw_losses_um += piece.saw_loss_um
    match piece.kind {
      :wafer => totals.wafers_um += piece.thickness_um
      :test_slice => totals.test_slices_um += piece.thickness_um
      :scrap => totals.scrap_um += piece.thickness_um
    }
  }

  totals
}
