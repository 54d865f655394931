// Groups scenes into shooting days.
import ./breakdown { Breakdown }
import ./lengths { Eighths }
import ./measurer { Scene }

// Scenes that are shot on the same day, in order. While planning, it may be only part of a day.
pub type Day { pub readonly scenes: List<Scene>, pub readonly total: Eighths, cast: Set<Text> }
  claim @scenes.size > 0
  claim @total == @scenes.sum(scene => scene.eighths)
  claim every name: Text { @cast.has(name) == speaks_in(@scenes, name) }

pub spec fn speaks_in(scenes: [Scene], name: Text) -> Bool {
  scenes.any(scene => scene.cast.has(name))
}

// Packs each location's scenes into days, and then joins the days that are short enough to share.
// So a location that fits in one day is never split.
pub fn plan(script: Breakdown, target: Eighths) -> List<Day> {
  // Each of the script's scenes is shot once, and nothing else is shot.
  claim every scene in script.scenes { times_shot(result, scene) == 1 }
  claim every scene: Scene { times_shot(result, scene) == script.scenes.count_of(scene) }
  claim every day in result { keeps_to(day, target) }

  by_location = script.scenes.group_by(scene => scene.location)
  var days = List<Day>()
  for _, scenes in by_location {
    invariant every scene: Scene {
      times_shot(days, scene)
        == if _rest.has(scene.location) { 0 } else { script.scenes.count_of(scene) }
    }

    days.append(pack(day_for_each(scenes), target))
  }

  pack(days, target)
}

fn day_for_each(scenes: [Scene]) -> List<Day> {
  proved require every scene in scenes { scene.eighths >= 1 }
  claim every scene: Scene { times_shot(result, scene) == scenes.count_of(scene) }
  claim every day in result { day.scenes.size == 1 }

  var days = List<Day>()
  for index, next in scenes {
    invariant every scene: Scene { times_shot(days, scene) == scenes[..index].count_of(scene) }

    days.push(Day { scenes: [next], total: next.eighths, cast: Set.of(next.cast) })
  }

  days
}

pub spec fn times_shot(days: [Day], scene: Scene) -> Int {
  days.sum(day => day.scenes.count_of(scene))
}

spec fn keeps_to(day: Day, target: Int) -> Bool { day.total <= target or day.scenes.size == 1 }

// Starts a day with the first part that's waiting, and adds others to it until no more fit.
fn pack(take waiting: List<Day>, target: Eighths) -> List<Day> {
  proved require every part in waiting { keeps_to(part, target) }
  claim every scene: Scene { times_shot(result, scene) == times_shot(old waiting, scene) }
  claim every day in result { keeps_to(day, target) }

  var days = List<Day>()
  while not waiting.is_empty() {
    var day = waiting.remove(0)
    while day.best_addition(waiting, target) is some(index) {
      invariant every scene: Scene {
        times_shot(days, scene) + day.scenes.count_of(scene) + times_shot(waiting, scene)
          == times_shot(old waiting, scene)
      }

      day.add(waiting.remove(index))
    }

    days.push(day)
  }

  days
}

// Of the parts that fit, finds the one that calls the fewest extra actors, and then the one that
// gives most work to those who are already called. A tie goes to the earliest.
fn Day.best_addition(self, waiting: [Day], target: Eighths) -> Size? {
  claim if result is some(index) {
    index < waiting.size and @total + waiting[index].total <= target
  }

  var best: Size? = none, best_cost = (0, 0)
  for index, part in waiting {
    if part.total > target - @total { continue }
    already_called = part.cast.count(name => @cast.has(name))
    cost = (part.cast.size - already_called, -already_called)
    if best is none or cost < best_cost {
      best = index
      best_cost = cost
    }
  }

  best
}

fn Day.add(edit self, part: Day) {
  @scenes.extend(part.scenes)
  @total += part.total
  @cast.add_all(part.cast)
}

// Everyone who is called that day, in alphabetical order.
pub fn Day.cast_list(self) -> List<Text> {
  claim every name: Text {
    result.count_of(name) == if speaks_in(@scenes, name) { 1 } else { 0 }
  }

  claim result.is_sorted()

  @cast.keys().sorted()
}
