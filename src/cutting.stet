// Judges how much of a tile is on a room's floor.
import ./border { Border }
import ./geometry { Bounds, Point }
import ./hairlines
import ./index { Index }
import ./overlay { Overlay }
import ./pieces { CutParts, Piece }
import ./region { Region, Stretch }
import ./room { Room }

pub type Fit = left_out | whole | cut(List<Piece>)

// A fit whose pieces haven't been found or measured yet.
type Verdict = left_out | whole | cut(CutParts)

// A room's floor. The index is of its border.
pub type Floor { region: Region, border: List<Stretch>, index: Index }

pub fn Floor.of(room: Room) -> Floor {
  region = Region.of(room.areas, room.fixtures)
  border = region.border()
  Floor {
    region,
    border,
    index: Index.of(border.map(stretch => stretch.rounded().bounds().widened(1))),
  }
}

// The fit of any tile within the bounds, unless the floor's border runs through them.
pub fn Floor.common_fit(self, bounds: Bounds) -> Fit? {
  claim result is not some(:cut(_))

  if @index.any_meeting(bounds, i => @border[i].edge.line_meets_bounds(bounds)) { return none }
  if @region.has(bounds.low) { :whole } else { :left_out }
}

fn Floor.border_within(self, bounds: Bounds) -> List<Stretch> {
  var found = List<Stretch>()
  @index.each_meeting(bounds, i => {
    if @border[i].edge.line_meets_bounds(bounds) { found.push(@border[i]) }
  })

  found
}

// The corners run clockwise, here and below.
fn Floor.overlay(self, corners: [Point]) -> Overlay {
  Overlay.of(corners, @region, @border_within(Bounds.around(corners)))
}

pub fn Floor.fit(self, corners: [Point]) -> Fit {
  overlay = @overlay(corners)
  match verdict(overlay) {
    :left_out => :left_out
    :whole => :whole
    :cut(parts) => :cut(pieces.of(overlay, parts))
  }
}

pub fn Floor.leaves_out(self, corners: [Point]) -> Bool { verdict(@overlay(corners)) is :left_out }

// Whether even a hairline of a tile is on the floor.
pub fn Floor.has_any_of(self, corners: [Point]) -> Bool { not @overlay(corners).keeps_nothing() }

// A tile is cut if it both keeps a real part and loses one.
fn verdict(overlay: Overlay) -> Verdict {
  if overlay.loses_nothing() { return :whole }
  if overlay.keeps_nothing() { return :left_out }

  kept = hairlines.runs(Border.of(overlay.kept_edges()), point => overlay.keeps(point))
  offcut = Border.of(overlay.lost_edges())
  keeps_real_part = not kept.is_empty()
  loses_real_part = hairlines.has_real_part(offcut, point => overlay.loses(point))
  match (keeps_real_part, loses_real_part) {
    (true, true) => :cut(CutParts { kept, offcut })
    (true, false) => :whole
    (false, true) => :left_out
    (false, false) => if overlay.is_outline_mostly_kept() { :whole } else { :left_out }
  }
}
