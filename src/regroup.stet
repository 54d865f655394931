// Plans the days around the lists of scenes that are to be shot together.
part of schedule

// The days that the lists need, and that would be over the target.
pub data Overfull { days: List<LongDay>, target: Eighths }

// `kept_whole` has its locations of several scenes that fit in one day, and so can't be split.
pub data LongDay { length: Eighths, listed_scenes: List<Scene>, kept_whole: List<Text> }

// A message for each day.
pub fn Overfull.messages(self) -> List<Text> { @days.map(day => day.message(@target)) }

fn LongDay.message(self, target: Eighths) -> Text {
  claim every scene in @listed_scenes { measurer.has_line_for(result, scene) }

  var text = "these scenes can't be shot together, since their day would be "
    + "{lengths.format(@length)}, which is over the target of {lengths.format(target)}"

  if not @kept_whole.is_empty() {
    text.add(". That includes every scene at {@kept_whole.join(" and at ")}, ")
    text.add("as a location that fits in one day is never split")
  }

  "{text}:{measurer.label_lines(@listed_scenes)}"
}

// The usual plan, unless that splits a list.
pub fn plan_with(script: Breakdown, target: Eighths, lists: [SceneList]) -> List<Day> {
  // Each list is on one day, and the usual plan's rules all still hold.
  claim if succeeds { is_sound(result, script, target, lists) }
  claim if succeeds {
    every scene in script.scenes { times_shot(result, scene) == 1 }
  }

  claim if succeeds {
    length_of(result) == script.scenes.sum(scene => scene.eighths)
  }

  claim if succeeds { is_compact(result, target) }

  // If the usual plan has each list on one day, as it does when there are none, nothing changes.
  claim if plan(script, target) returns usual and lists.all(list => days_with(usual, list) <= 1) {
    succeeds and identical(result, usual)
  }

  // The lists are only refused if no plan at all could keep to the rules.
  claim every rival: List<Day> {
    if is_sound(rival, script, target, lists) { succeeds }
  }

  usual = plan(script, target)
  if lists.all(list => usual.count(day => day.holds(list)) <= 1) { return usual }
  regroup(script, target, lists)
}

// Plans as usual, but joins each list's scenes before their locations are divided into days.
fn regroup(script: Breakdown, target: Eighths, lists: [SceneList]) -> List<Day> {
  claim if succeeds { is_sound(result, script, target, lists) }
  claim if succeeds {
    length_of(result) == script.scenes.sum(scene => scene.eighths)
  }

  claim if succeeds { is_compact(result, target) }
  claim every rival: List<Day> {
    if is_sound(rival, script, target, lists) { succeeds }
  }

  listed_numbers = Set.of(lists.flat_map(list => list.numbers.keys()))
  deferred = deferred_locations(script, target, listed_numbers)

  var parts = days_by_location(script, target, deferred)
  spec before = parts

  // A location that fits in one day is one part by now, so a list takes all of it.
  prove every part in parts { is_accounted_for(part, script, target, lists) } by {
    in_script(parts, part, script)
    if part.scenes.size == 1 or length_at(script.scenes, part.scenes[0].location) <= target {
      location_is_forced(part, script, target, lists)
    }
  }

  for index, list in lists {
    invariant every part in parts { is_accounted_for(part, script, target, lists) }
    invariant splits_nothing(parts, before)

    // A later join never parts an earlier list, which is how overlapping lists become one.
    invariant every done in lists[..index] { days_with(parts, done) <= 1 }

    spec apart = parts
    join(edit parts, list)
    prove every part in parts { is_accounted_for(part, script, target, lists) } by {
      if not apart.has(part) { joining_is_forced(part, apart, list, script, target, lists) }
    }
  }

  too_long = parts.filter(part => part.total > target and part.scenes.size > 1)
  if not too_long.is_empty() {
    proof no_plan_holds(too_long[0], parts, script, target, lists)
    days = too_long
      .sorted_by(part => part.opening().index)
      .map(part => part.long_day(listed_numbers, deferred))
    fail Overfull { days, target }
  }

  var days = fill_days(parts, deferred, target)
  order_strips(edit days, listed_numbers)
  days
}

// Packs the parts at each of the deferred locations, and then joins those that are short enough.
fn fill_days(take parts: List<Day>, deferred: Set<Text>, target: Eighths) -> List<Day> {
  proved require every part in parts { keeps_to(part, target) }
  claim splits_nothing(result, old parts)
  claim every day in result { keeps_to(day, target) }
  claim is_compact(result, target)

  for location in deferred {
    invariant splits_nothing(parts, old parts)
    invariant every part in parts { keeps_to(part, target) }

    here = take_out(edit parts, scene => scene.location == location)
    parts.append(pack(here, target))
  }

  order = ScriptOrder.of(parts.map(part => part.opening()))
  spec unsorted = parts
  parts.sort_by(part => order.key(part.opening()))
  proof reordering_splits_nothing(parts, unsorted)
  pack(parts, target)
}

fn order_strips(edit days: List<Day>, listed_numbers: Set<Text>) {
  claim splits_nothing(days, old days)
  claim days.size == (old days).size
  claim every index, day in days {
    day.total == (old days)[index].total and day.scenes.size == (old days)[index].scenes.size
  }

  for edit day in days {
    if day.scenes.any(scene => listed_numbers.has(scene.number)) { day.sort_strips() }
  }
}

// The listed scenes' locations that don't fit in one day, in script order. Packing them is deferred
// until the lists are joined, so that a list can take any of their scenes.
fn deferred_locations(script: Breakdown, target: Eighths, listed_numbers: Set<Text>) -> Set<Text> {
  claim every location in result { length_at(script.scenes, location) > target }

  claim every scene in script.scenes {
    if listed_numbers.has(scene.number) and length_at(script.scenes, scene.location) > target {
      result.has(scene.location)
    }
  }

  by_location = script.scenes.group_by(scene => scene.location)
  var deferred = Set<Text>()
  for location, scenes in by_location {
    invariant every scene in script.scenes {
      if listed_numbers.has(scene.number) and length_at(script.scenes, scene.location) > target {
        _rest.has(scene.location) or deferred.has(scene.location)
      }
    }

    prove scenes.sum(scene => scene.eighths) == length_at(script.scenes, location)
    is_listed = scenes.any(scene => listed_numbers.has(scene.number))
    if is_listed and scenes.sum(scene => scene.eighths) > target { deferred.add(location) }
  }

  deferred
}

// Makes one part of all those that have a scene of this list, however long that is.
fn join(edit parts: List<Day>, list: SceneList) {
  claim splits_nothing(parts, old parts)
  claim days_with(parts, list) <= 1
  claim every part in parts {
    (old parts).has(part) or is_joined_from(part, old parts, list)
  }

  held = take_out(edit parts, scene => list.has(scene))
  if held.is_empty() { return }

  day = joined(held)
  prove days_with(parts, list) == 0
  prove splits_nothing(parts + [day], parts + held)
  parts.push(day)
}

fn joined(parts: [Day]) -> Day {
  require parts.size > 0
  claim splits_nothing([result], parts)
  claim every scene in result.scenes {
    any part in parts { part.scenes.has(scene) }
  }

  var day = parts[0]
  for index in 1..parts.size {
    invariant day.total == length_of(parts[..index])

    day.add(parts[index])
  }

  day
}

// Removes the parts that have such a scene, and returns them in script order.
fn take_out(edit parts: List<Day>, is_wanted: fn(Scene) -> Bool) -> List<Day> {
  claim splits_nothing(parts + result, old parts)
  claim every part in parts { (old parts).has(part) and not part.scenes.any(is_wanted) }
  claim every part in result { (old parts).has(part) and part.scenes.any(is_wanted) }

  spec before = parts
  taken = parts.filter(part => part.scenes.any(is_wanted)).sorted_by(part => part.opening().index)
  parts.retain(part => not part.scenes.any(is_wanted))
  proof reordering_splits_nothing(parts + taken, before)
  taken
}

fn Day.holds(self, list: SceneList) -> Bool { @scenes.any(scene => list.has(scene)) }

// Parts are joined and packed in script order, so this is a part's earliest scene.
fn Day.opening(self) -> read Scene { @scenes[0] }

fn Day.sort_strips(edit self) {
  claim is_permutation(@scenes, old @scenes)

  order = ScriptOrder.of(@scenes)
  @scenes.sort_by(scene => order.key(scene))
}

fn Day.long_day(self, listed_numbers: Set<Text>, deferred: Set<Text>) -> LongDay {
  scenes = @scenes.sorted_by(scene => scene.index)
  kept_whole = scenes
    .group_by(scene => scene.location)
    .filter((location, there) => there.size > 1 and not deferred.has(location))
    .keys()

  listed_scenes = scenes.filter(scene => listed_numbers.has(scene.number))
  LongDay { length: @total, listed_scenes, kept_whole }
}

// Puts some scenes in script order, except that each location's all follow its first.
type ScriptOrder { first_at: Map<Text, Size> }

fn ScriptOrder.of(scenes: [Scene]) -> ScriptOrder {
  var first_at = Map<Text, Size>()
  for scene in scenes {
    edit first = first_at.get_or_insert(scene.location, scene.index)
    first = min(first, scene.index)
  }

  ScriptOrder { first_at }
}

fn ScriptOrder.key(self, scene: Scene) -> (Size, Size) {
  first = @first_at.get(scene.location) else panic("the order was made from this scene")
  (first, scene.index)
}

// Each scene is shot once, no day is too long, and no list or small location is split.
pub spec fn is_sound(days: [Day], script: Breakdown, target: Int, lists: [SceneList]) -> Bool {
  (every scene: Scene { times_shot(days, scene) == script.scenes.count_of(scene) })
    and (every day in days { keeps_to(day, target) })
    and (every list in lists { days_with(days, list) <= 1 })
    and every location: Text {
      if length_at(script.scenes, location) <= target { days_at(days, location) <= 1 }
    }
}
