// Says which of a room's areas a tile is counted in. That's the first one that has a part of it.
import ./cutting { Floor }
import ./geometry { Bounds, Point }
import ./index { Index }
import ./room { Room }

pub type Areas = one | several(AreaFloors)

// Each area's own floor, in the order of the room's lines. The index is of their walls.
type AreaFloors { floors: List<Floor>, index: Index }

pub fn Areas.of(room: Room) -> Areas {
  if room.areas.size == 1 { :one } else { :several(AreaFloors.of(room)) }
}

// The area of any tile within bounds that are all on the floor, unless those might differ.
pub fn Areas.common_area(self, bounds: Bounds) -> Size? {
  match self {
    :one => 0
    :several(floors) => floors.common_area(bounds)
  }
}

// The area of a tile that's on the floor.
pub fn Areas.area_of(self, corners: [Point]) -> Size {
  match self {
    :one => 0
    :several(floors) => floors.area_of(corners)
  }
}

fn AreaFloors.of(room: Room) -> AreaFloors {
  fixture_index = Index.of(room.fixtures.map(fixture => Bounds.around(fixture)))
  floors = room.areas.map(walls => {
    fixtures = fixture_index.all_meeting(Bounds.around(walls)).map(i => room.fixtures[i])
    Floor.of(Room { areas: [walls], fixtures })
  })

  AreaFloors { floors, index: Index.of(room.areas.map(walls => Bounds.around(walls))) }
}

fn AreaFloors.common_area(self, bounds: Bounds) -> Size? {
  nearby = @index.all_meeting(bounds)
  if nearby is [only] { return only }
  first = try nearby.first_where(i => @floors[i].common_fit(bounds) is not some(:left_out))
  if @floors[first].common_fit(bounds) is some(:whole) { first } else { none }
}

fn AreaFloors.area_of(self, corners: [Point]) -> Size {
  nearby = @index.all_meeting(Bounds.around(corners))
  if nearby is [only] { return only }
  if nearby.first_where(i => not @floors[i].leaves_out(corners)) is some(area) { return area }

  // Hairlines in neighboring areas may add up to a real part.
  nearby.first_where(i => @floors[i].has_any_of(corners)) else panic("the tile is on the floor")
}
