// Finds which of many boxes lie in some part of the floor, without trying each one.
import ./geometry { Bounds }

pub type Index { root: Tree? }

type Entry { position: Size, bounds: Bounds }

type Tree = leaf(Entry) | branch(Bounds, List<Tree>)

pub fn Index.of(boxes: [Bounds]) -> Index {
  if boxes.is_empty() { return Index { root: none } }
  var entries = List.filled_by(boxes.size, position => Entry { position, bounds: boxes[position] })
  Index { root: Tree.of(edit entries) }
}

// Visits the position of each box that passes the test. If one passes, so must any box around it.
pub fn Index.each_where(self, is_wanted: fn(Bounds) -> Bool, visit: fn(Size)) {
  if @root is some(tree) { tree.each_where(is_wanted, visit) }
}

pub fn Index.each_meeting(self, target: Bounds, visit: fn(Size)) {
  @each_where(bounds => bounds.meets(target), visit)
}

// The positions of the boxes that meet the target, in order.
pub fn Index.all_meeting(self, target: Bounds) -> List<Size> {
  var positions = List<Size>()
  @each_meeting(target, i => positions.push(i))
  positions.sort()
  positions
}

// Whether a box that meets the target is wanted, by its position. It stops at the first.
pub fn Index.any_meeting(self, target: Bounds, is_wanted: fn(Size) -> Bool) -> Bool {
  @root is some(tree) and tree.any_meeting(target, is_wanted)
}

// Halves the entries again and again, each time across the longer side of their bounds.
fn Tree.of(edit entries: [Entry]) -> Tree {
  if entries is [only] { return :leaf(only) }
  bounds = Bounds.around(entries.flat_map(entry => [entry.bounds.low, entry.bounds.high]))
  size = bounds.high.minus(bounds.low)
  entries.sort_by_int(entry => if size.x > size.y {
    entry.bounds.low.x
  } else {
    entry.bounds.low.y
  })

  half = entries.size / 2
  :branch(bounds, [Tree.of(edit entries[..half]), Tree.of(edit entries[half..])])
}

fn Tree.each_where(self, is_wanted: fn(Bounds) -> Bool, visit: fn(Size)) {
  match self {
    :leaf(entry) => if is_wanted(entry.bounds) { visit(entry.position) }
    :branch(bounds, halves) => if is_wanted(bounds) {
      for half in halves { half.each_where(is_wanted, visit) }
    }
  }
}

fn Tree.any_meeting(self, target: Bounds, is_wanted: fn(Size) -> Bool) -> Bool {
  match self {
    :leaf(entry) => entry.bounds.meets(target) and is_wanted(entry.position)
    :branch(bounds, halves) =>
      bounds.meets(target) and halves.any(half => half.any_meeting(target, is_wanted))
  }
}
