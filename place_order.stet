// The order of places, which every index is sorted in.
//
// Places are numbered so that those inside another sort together, whichever order they're added in.
// A search can then skip a whole site or rack in one step.
//
// Every waiting task holds places' numbers, so those never change. Instead a place keeps the
// numbers after its own for the places that are added inside it later.

part terms/place_order

// A machine's height is 0, its rack's is 1, and so on up to the whole cluster. The height comes
// first so that narrow places sort before wide ones.
pub data Place { height: Size, number: Size }

pub Place is Ordered

// These hold the least and the greatest values of a Size, so no place sorts outside them.
pub const first_place = Place { height: 0, number: 0 }
pub const last_place = Place { height: Size.largest(), number: Size.largest() }

// Returns the next position in the order, whether or not a real place has it.
pub fn Place.successor(self) -> Place { Place { ..self, number: @number + 1 } }

pub const cluster_number = 0

// The numbers from here on are for places that don't fit in the room around them.
const first_spare = 1 << 55

// The numbers that a place has left to give out, and how many places it has given some to.
data Room { from: Size, to: Size, given: Size = 0 }

pub type Numbering {
  // By the number of the place. One that never had any room is left out.
  rooms: Map<Size, Room>,
  next_spare: Size = first_spare,
}
  claim every _, room in @rooms { room.from <= room.to <= @next_spare }
  claim every a, room in @rooms {
    every b, other in @rooms { a == b or room.to <= other.from or other.to <= room.from }
  }

pub fn Numbering.new() -> Numbering {
  claim not result.is_unused(cluster_number)

  var rooms = Map<Size, Room>()
  rooms[cluster_number] = Room { from: cluster_number + 1, to: first_spare }
  Numbering { rooms }
}

// Returns the number for a new place that's directly inside `parent`.
pub fn Numbering.next_inside(edit self, parent: Size, is_machine: Bool) -> Size {
  claim (old self).is_unused(result) and not @is_unused(result)
  claim every number: Size {
    if @is_unused(number) { (old self).is_unused(number) }
  }

  Room { from, to, given } = @rooms.get(parent) else return @take_spare()

  // Nobody knows how many more will follow, so the nth gets about 1 / (n * (n + 1)) of the room.
  share = if is_machine { 1 } else { (to - from) / (given + 2) }
  if not (1 <= share <= to - from) { return @take_spare() }

  @rooms[parent] = Room { from: from + share, to, given: given + 1 }
  if share > 1 { @rooms[from] = Room { from: from + 1, to: from + share } }
  from
}

fn Numbering.take_spare(edit self) -> Size {
  @next_spare += 1
  @next_spare - 1
}
