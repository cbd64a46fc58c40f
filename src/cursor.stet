// A branch that's chosen by pointing at a fossil, and then climbing toward the root. Unlike a
// route, it still means the same branch after that has been swapped or moved.
import ./tree { FossilId, Side, Tree }

pub data Cursor { fossil: FossilId, climbed: Size = 0 }

pub fn Cursor.route(self, whole: Tree) -> List<Side> {
  to_tip = whole.route_to(@fossil) else panic("every fossil is on the tree")
  copy to_tip[..to_tip.size - @climbed]
}

pub fn Cursor.widen(edit self, whole: Tree) {
  if not @route(whole).is_empty() { @climbed += 1 }
}

pub fn Cursor.narrow(edit self) {
  if @climbed > 0 { @climbed -= 1 }
}

// Points at the fossil that's one row down, or up if `step` is -1, passing over any in `skipped`.
// It wraps around at either end.
pub fn Cursor.step(edit self, whole: Tree, step: Int, skipped: [FossilId]) {
  order = whole.fossils().filter(id => not skipped.has(id))
  position = order.find(@fossil) else panic("the cursor is never on a skipped fossil")
  self = Cursor { fossil: order[(position + step).floor_mod(order.size)] }
}

// Returns none for the root.
pub fn Cursor.sister(self, whole: Tree) -> Cursor? {
  var route = @route(whole)
  side = try route.pop()
  route.push(if side is :upper { :lower } else { :upper })

  // It points at the nearest fossil, so that the arrows carry on from there.
  fossils = whole.branch(route).fossils()
  nearest = Cursor { fossil: if side is :upper { fossils[0] } else { fossils[fossils.size - 1] } }
  Cursor { ..nearest, climbed: nearest.route(whole).size - route.size }
}
