// Groups scenes into shooting days.
part regroup, regroup_proofs

import ./breakdown { Breakdown }
import ./lengths { Eighths }
import ./measurer { Scene }
import ./together { SceneList }

// Scenes that are shot on the same day, in order. While planning, it may be only part of a day.
pub type Day { pub readonly scenes: List<Scene>, pub readonly total: Eighths, cast: Set<Text> }
  claim @scenes.size > 0
  claim every scene in @scenes { scene.eighths >= 1 }
  claim @total == @scenes.sum(scene => scene.eighths)
  claim every name: Text { @cast.has(name) == speaks_in(@scenes, name) }

pub spec fn speaks_in(scenes: [Scene], name: Text) -> Bool {
  scenes.any(scene => scene.cast.has(name))
}

// Packs each location's scenes into days, and then joins the days that are short enough to share.
pub fn plan(script: Breakdown, target: Eighths) -> List<Day> {
  // Each of the script's scenes is shot once, and nothing else is shot.
  claim every scene in script.scenes { times_shot(result, scene) == 1 }
  claim every scene: Scene { times_shot(result, scene) == script.scenes.count_of(scene) }
  claim every day in result { keeps_to(day, target) }
  claim length_of(result) == script.scenes.sum(scene => scene.eighths)

  // A location that fits in one day is never split.
  claim every location: Text {
    if length_at(script.scenes, location) <= target { days_at(result, location) <= 1 }
  }

  // No two days could have been one.
  claim is_compact(result, target)

  pack(days_by_location(script, target), target)
}

// Packs each location's scenes into days. A `deferred` location is left for the caller to pack, so
// each of its scenes is a day.
fn days_by_location(script: Breakdown, target: Eighths, deferred: Set<Text> = Set()) -> List<Day> {
  proved require every location in deferred { length_at(script.scenes, location) > target }
  claim every scene: Scene { times_shot(result, scene) == script.scenes.count_of(scene) }
  claim every day in result { keeps_to(day, target) }
  claim length_of(result) == script.scenes.sum(scene => scene.eighths)
  claim every location: Text {
    if length_at(script.scenes, location) <= target { days_at(result, location) <= 1 }
  }

  claim every day in result { is_at_one_location(day, deferred) }

  by_location = script.scenes.group_by(scene => scene.location)
  proof sum_by_groups(script.scenes, scene => scene.location, by_location, scene => scene.eighths)

  var days = List<Day>()
  for place, scenes in by_location {
    invariant every scene: Scene {
      times_shot(days, scene)
        == if _rest.has(scene.location) { 0 } else { script.scenes.count_of(scene) }
    }

    invariant every location: Text {
      if _rest.has(location) { days_at(days, location) == 0 }
    }

    invariant every location: Text {
      if length_at(script.scenes, location) <= target { days_at(days, location) <= 1 }
    }

    invariant length_of(days)
        + _rest.entry_list().sum(group => group.value.sum(scene => scene.eighths))
      == script.scenes.sum(scene => scene.eighths)

    invariant every day in days { is_at_one_location(day, deferred) }

    singles = day_for_each(scenes)
    packed = if deferred.has(place) { singles } else { pack(singles, target) }
    prove scenes.sum(scene => scene.eighths) == length_at(script.scenes, place)
    prove every location: Text { location == place or days_at(packed, location) == 0 }
    prove if length_at(script.scenes, place) <= target { days_at(packed, place) <= 1 }
    prove days_at(days, place) == 0
    prove every day in packed {
      every scene in day.scenes { scene.location == place }
    } by {
      prove days_at(packed, scene.location) > 0
    }

    days.append(packed)
  }

  days
}

fn day_for_each(scenes: [Scene]) -> List<Day> {
  proved require every scene in scenes { scene.eighths >= 1 }
  claim every scene: Scene { times_shot(result, scene) == scenes.count_of(scene) }
  claim every day in result { day.scenes.size == 1 }
  claim length_of(result) == scenes.sum(scene => scene.eighths)
  claim every location: Text {
    days_at(result, location) == scenes.count(scene => scene.location == location)
  }

  var days = List<Day>()
  for next in scenes {
    days.push(Day { scenes: [next], total: next.eighths, cast: Set.of(next.cast) })
  }

  days
}

pub spec fn times_shot(days: [Day], scene: Scene) -> Int {
  days.sum(day => day.scenes.count_of(scene))
}

// How many of the days have a scene at this location.
pub spec fn days_at(days: [Day], location: Text) -> Int {
  days.count(day => day.scenes.any(scene => scene.location == location))
}

// How many of the days have a scene of this list.
pub spec fn days_with(days: [Day], list: SceneList) -> Int {
  days.count(day => day.scenes.any(scene => list.numbers.has(scene.number)))
}

pub spec fn length_at(scenes: [Scene], location: Text) -> Int {
  scenes.filter(scene => scene.location == location).sum(scene => scene.eighths)
}

pub spec fn length_of(days: [Day]) -> Int { days.sum(day => day.total) }

pub spec fn is_compact(days: [Day], target: Int) -> Bool {
  every later in 0..days.size {
    every earlier in 0..later { days[earlier].total + days[later].total > target }
  }
}

spec fn is_at_one_location(day: Day, deferred: Set<Text>) -> Bool {
  every scene in day.scenes {
    scene.location == day.scenes[0].location
      and (day.scenes.size == 1 or not deferred.has(scene.location))
  }
}

spec fn keeps_to(day: Day, target: Int) -> Bool { day.total <= target or day.scenes.size == 1 }

// Starts a day with the first part that's waiting, and adds others to it until no more fit.
fn pack(take waiting: List<Day>, target: Eighths) -> List<Day> {
  proved require every part in waiting { keeps_to(part, target) }
  claim every scene: Scene { times_shot(result, scene) == times_shot(old waiting, scene) }
  claim every day in result { keeps_to(day, target) }
  claim every location: Text { days_at(result, location) <= days_at(old waiting, location) }
  claim every list: SceneList { days_with(result, list) <= days_with(old waiting, list) }
  claim length_of(result) == length_of(old waiting)
  claim if length_of(old waiting) <= target { result.size <= 1 }
  claim is_compact(result, target)

  var days = List<Day>()
  while not waiting.is_empty() {
    invariant every location: Text {
      days_at(days, location) + days_at(waiting, location) <= days_at(old waiting, location)
    }

    invariant every list: SceneList {
      days_with(days, list) + days_with(waiting, list) <= days_with(old waiting, list)
    }

    invariant length_of(days) + length_of(waiting) == length_of(old waiting)
    invariant if length_of(old waiting) <= target {
      days.is_empty() or days.size == 1 and waiting.is_empty()
    }

    invariant is_compact(days, target)
    invariant every full in days {
      every part in waiting { full.total + part.total > target }
    }

    var day = waiting.remove(0)
    while day.best_addition(waiting, target) is some(index) {
      invariant every scene: Scene {
        times_shot(days, scene) + day.scenes.count_of(scene) + times_shot(waiting, scene)
          == times_shot(old waiting, scene)
      }

      invariant every location: Text {
        days_at(days, location) + days_at([day], location) + days_at(waiting, location)
          <= days_at(old waiting, location)
      }

      invariant every list: SceneList {
        days_with(days, list) + days_with([day], list) + days_with(waiting, list)
          <= days_with(old waiting, list)
      }

      invariant length_of(days) + day.total + length_of(waiting) == length_of(old waiting)
      invariant every full in days { full.total + day.total > target }
      invariant every full in days {
        every part in waiting { full.total + part.total > target }
      }

      day.add(waiting.remove(index))
    }

    days.push(day)
  }

  days
}

// Of the parts that fit, finds the one that calls the fewest extra actors, and then the one that
// gives most work to those who are already called. A tie goes to the earliest.
fn Day.best_addition(self, waiting: [Day], target: Eighths) -> Size? {
  claim if result is some(index) {
    index < waiting.size and @total + waiting[index].total <= target
  }

  claim if result is none {
    every part in waiting { @total + part.total > target }
  }

  claim if result is some(index) {
    every part in waiting {
      if @total + part.total <= target {
        extra_actors(self, waiting[index]) <= extra_actors(self, part)
      }
    }
  }

  var best: Size? = none, best_cost = (0, 0)
  for index, part in waiting {
    invariant if best is some(chosen) {
      chosen < index and best_cost.0 == extra_actors(self, waiting[chosen])
    }

    invariant every seen in waiting[..index] {
      if @total + seen.total <= target {
        best is not none and best_cost.0 <= extra_actors(self, seen)
      }
    }

    if part.total > target - @total { continue }
    already_called = part.cast.count(name => @cast.has(name))
    cost = (part.cast.size - already_called, -already_called)
    if best is none or cost < best_cost {
      best = index
      best_cost = cost
    }
  }

  best
}

spec fn extra_actors(day: Day, part: Day) -> Int {
  part.cast.keys().count(name => not day.cast.has(name))
}

fn Day.add(edit self, part: Day) {
  @scenes.extend(part.scenes)
  @total += part.total
  @cast.add_all(part.cast)
}

// Everyone who is called that day, in alphabetical order.
pub fn Day.cast_list(self) -> List<Text> {
  claim every name: Text {
    result.count_of(name) == if speaks_in(@scenes, name) { 1 } else { 0 }
  }

  claim result.is_sorted()

  @cast.keys().sorted()
}

pub fn Day.calls(self, name: Text) -> Bool {
  claim result == speaks_in(@scenes, name)

  @cast.has(name)
}
