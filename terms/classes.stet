// The terms of the claims about classes.

part of classes

pub spec fn Classes.is_named(self, class: ClassId, name: Str) -> Bool {
  class < @by_name.size and @by_name.key_at(class) == name
}

// A claim needs an answer even for an id that no job has.
pub spec fn Classes.delays_of(self, class: ClassId) -> Delays {
  @by_name.value_at(if class < @by_name.size { class } else { 0 })
}

// Whether there's one delay for each level, and none is negative or less than the one before.
pub spec fn Classes.can_have(self, delays: [Duration]) -> Bool {
  delays.size == @level_names.size and patience.never_shrink(delays)
}

// Whether there's a class with this name, and just these delays.
pub spec fn Classes.has(self, name: Str, delays: [Duration]) -> Bool {
  @by_name.get(name) is some(own) and own.by_level == delays
}

// Whether this class has been given these delays, and every other is as it was.
pub spec fn Classes.has_given(self, name: Str, delays: [Duration], earlier: Classes) -> Bool {
  @has(name, delays) and every other: Text {
    other == name or @by_name.get(other) == earlier.by_name.get(other)
  }
}

// Whether the levels have these names, and the only class has these delays.
pub spec fn Classes.are_just_default(self, levels: [Level]) -> Bool {
  @by_name.size == 1
    and @level_names == levels.map(level => level.name)
    and @has(default_class, levels.map(level => level.delay))
}
