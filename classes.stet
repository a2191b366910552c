// The classes of job, each with its own delays.

part terms/classes

import ./patience { Delays, Level }
import ./problem { Problem }

pub const default_class = "default"

// A class as a caller sees it. It has one delay for each level, closest first.
pub data Class { name: Text, delays: List<Duration> }

// A class's position in the order that they were added, which never changes. A round looks up every
// job's delays, and that's quicker by position than by name.
pub type ClassId = Size

pub type Classes { pub readonly level_names: List<Text>, pub readonly by_name: Map<Text, Delays> }
  claim @by_name.size > 0 and @by_name.key_at(0) == default_class
  claim @level_names.size > 0
  claim every _, delays in @by_name { delays.by_level.size == @level_names.size }

// Returns just the default class, with the levels' delays.
pub fn Classes.new(levels: [Level]) -> Classes fails Problem {
  claim succeeds == patience.are_valid(levels)
  claim if succeeds { result.are_just_default(levels) }

  if levels.is_empty() { fail :no_levels }
  level_names = levels.map(level => level.name)
  var by_name = Map<Text, Delays>()
  by_name[default_class] = Delays.new(levels.map(level => level.delay), level_names)
  Classes { level_names, by_name }
}

pub fn Classes.find(self, name: Str) -> ClassId fails Problem {
  @by_name.position(name) else fail :unknown_class(name)
}

pub fn Classes.name(self, class: ClassId) -> Str { @by_name.key_at(class) }

pub fn Classes.delays(self, class: ClassId) -> read Delays { @by_name.value_at(class) }

pub fn Classes.list(self) -> List<Class> {
  @by_name.map((name, delays) => Class { name, delays: delays.by_level })
}

pub fn Classes.add(edit self, name: Str, delays: [Duration]) fails Problem {
  if @by_name.has(name) { fail :duplicate_class(name) }
  @by_name[name] = Delays.new(delays, @level_names)
}

pub fn Classes.set_delays(edit self, name: Str, delays: [Duration]) fails Problem {
  if not @by_name.has(name) { fail :unknown_class(name) }
  @by_name[name] = Delays.new(delays, @level_names)
}
