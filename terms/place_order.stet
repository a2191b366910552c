// The terms of the claims about places' numbers.

part of place_order

pub spec fn Numbering.is_unused(self, number: Size) -> Bool {
  opaque
  number >= @next_spare or any _, room in @rooms { room.from <= number < room.to }
}
