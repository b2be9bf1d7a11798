// Counts the tiles on a room's floor, and lists the slivers.
import colors { Color }
import printf
import ./layout { Batch, Layout }
import ./lengths { as_shown }
import ./pattern { hex }
import ./pieces { Percent, Piece }
import ./room { Room }
import ./tiling { Tiling }

pub const default_sliver_limit = 25

// Each kind of tile has a line in the count.
data Kind { shape: Text, color: Color }

fn Kind.label(self) -> Text { "{printf.replace_control_chars(@shape)} {hex(@color)}" }

data Tally { whole: Int = 0, cut: Int = 0 }

// A tile on the floor is counted once, as whole or as cut.
spec fn Tally.has_gained(self, batch: Batch, before: Tally) -> Bool {
  @whole == before.whole + (if batch.fit is :whole { batch.size() } else { 0 })
    and @cut == before.cut + (if batch.fit is :cut(_) { batch.size() } else { 0 })
}

fn Tally.add(edit self, batch: Batch) {
  claim @has_gained(batch, old self)

  match batch.fit {
    :left_out => {}
    :whole => @whole += batch.size()
    :cut(_) => @cut += batch.size()
  }
}

fn Tally.line(self, label: Str) -> Text { "{label}: {@whole} whole, {@cut} cut" }

// The tiles of all kinds together.
type Totals { by_area: List<Tally>, overall: Tally = Tally {} }
  // The areas' lines add up to the total.
  claim @by_area.sum(tally => tally.whole) == @overall.whole
  claim @by_area.sum(tally => tally.cut) == @overall.cut

fn Totals.new(area_count: Size) -> Totals { Totals { by_area: List.filled(area_count, Tally {}) } }

fn Totals.add(edit self, batch: Batch) {
  // Only the batch's own area gains its tiles, and the total gains them once.
  claim @by_area.size == (old @by_area).size
  claim every i, tally in @by_area {
    if batch.area == some(i) {
      tally.has_gained(batch, (old @by_area)[i]) and @overall.has_gained(batch, old @overall)
    } else {
      tally == (old @by_area)[i]
    }
  }

  area = batch.area else return
  @by_area[area].add(batch)
  @overall.add(batch)
}

fn Totals.lines(self) -> List<Text> {
  total = @overall.line("total")
  if @by_area.size == 1 { return [total] }
  List.filled_by(@by_area.size, i => @by_area[i].line("area {i + 1}")) + [total]
}

data KindCount { tally: Tally = Tally {}, slivers: List<Piece> = [] }

// Each piece of a cut tile is a sliver if it's under the limit.
pub fn lines(tiling: Tiling, room: Room, sliver_limit: Percent) -> List<Text> {
  layout = Layout.of(tiling, room)
  var counts = Map<Kind, KindCount>(), totals = Totals(room.areas.size)
  for tile in tiling.pattern.tiles {
    edit count = counts.get_or_insert(Kind { shape: tile.shape, color: tile.color }, KindCount {})
    for batch in layout.batches_of(tile) {
      count.tally.add(batch)
      totals.add(batch)

      // A batch that's cut has only one tile.
      if batch.fit is :cut(pieces) {
        count.slivers.append(pieces.filter(piece => piece.percent < sliver_limit))
      }
    }
  }

  counts.map((kind, count) => count.tally.line(kind.label()))
    + totals.lines()
    + sliver_lines(counts)
}

// Slivers of one kind with the same box go by their percentage, so that the motif's order can't
// matter.
fn sliver_lines(counts: Map<Kind, KindCount>) -> List<Text> {
  kinds = counts.keys()
  var slivers = List<(Int, Piece)>()
  for i, kind in kinds {
    slivers.append(counts[kind].slivers.map(piece => (i, piece)))
  }

  slivers.sort_by(((i, piece)) => (place_as_shown(piece), i, piece.percent))
  slivers.map(((i, piece)) => {
    (low, high) = (piece.bounds.low, piece.bounds.high)
    "sliver: {kinds[i].label()}, {piece.percent}% left, from {low} to {high}"
  })
}

fn place_as_shown(piece: Piece) -> (Int, Int, Int, Int) {
  (low, high) = (piece.bounds.low, piece.bounds.high)
  (as_shown(low.y), as_shown(low.x), as_shown(high.y), as_shown(high.x))
}
