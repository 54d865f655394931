// Plans the days around the lists of scenes that are to be shot together.
part of schedule

// The days that the lists need, and that would be over the target.
pub data Overfull { days: List<LongDay>, target: Eighths }

// `kept_whole` has its locations of several scenes that fit in one day, and so can't be split.
pub data LongDay { length: Eighths, listed: List<Scene>, kept_whole: List<Text> }

// The usual plan, unless that splits a list.
pub fn plan_with(script: Breakdown, target: Eighths, lists: [SceneList]) -> List<Day> {
  usual = plan(script, target)
  if lists.all(list => usual.count(day => day.holds(list)) <= 1) { return usual }
  regroup(script, target, lists)
}

// Plans as usual, but joins each list's scenes before their locations are divided into days.
fn regroup(script: Breakdown, target: Eighths, lists: [SceneList]) -> List<Day> {
  listed = SceneList { numbers: Set.of(lists.flat_map(list => list.numbers.keys())) }
  loose = long_locations(script, target, listed)

  var parts = days_by_location(script, target, loose)
  for list in lists { join(edit parts, list) }

  too_long = parts.filter(part => part.total > target and part.scenes.size > 1)
  if not too_long.is_empty() {
    days =
      too_long.sorted_by(part => part.opening().index).map(part => part.long_day(listed, loose))
    fail Overfull { days, target }
  }

  for location in loose {
    here = take_out(edit parts, scene => scene.location == location)
    parts.append(pack(here, target))
  }

  order = ScriptOrder.of(parts.map(part => part.opening()))
  parts.sort_by(part => order.key(part.opening()))

  var days = pack(parts, target)
  for edit day in days {
    if day.holds(listed) { day.sort_strips() }
  }

  days
}

// The listed scenes' locations that don't fit in one day, in script order.
fn long_locations(script: Breakdown, target: Eighths, listed: SceneList) -> Set<Text> {
  var long = Set<Text>()
  for location, scenes in script.scenes.group_by(scene => scene.location) {
    if scenes.any(scene => listed.has(scene)) and scenes.sum(scene => scene.eighths) > target {
      long.add(location)
    }
  }

  long
}

// Makes one part of all those that have a scene of this list, however long that is.
fn join(edit parts: List<Day>, list: SceneList) {
  var held = take_out(edit parts, scene => list.has(scene))
  if held.is_empty() { return }

  var day = held.remove(0)
  for part in held { day.add(part) }
  parts.push(day)
}

// Removes the parts that have such a scene, and returns them in script order.
fn take_out(edit parts: List<Day>, is_wanted: fn(Scene) -> Bool) -> List<Day> {
  taken = parts.filter(part => part.scenes.any(is_wanted))
  parts.retain(part => not part.scenes.any(is_wanted))
  taken.sorted_by(part => part.opening().index)
}

fn Day.holds(self, list: SceneList) -> Bool { @scenes.any(scene => list.has(scene)) }

// Parts are joined and packed in script order, so this is a part's earliest scene.
fn Day.opening(self) -> read Scene { @scenes[0] }

fn Day.sort_strips(edit self) {
  order = ScriptOrder.of(@scenes)
  @scenes.sort_by(scene => order.key(scene))
}

fn Day.long_day(self, listed: SceneList, loose: Set<Text>) -> LongDay {
  scenes = @scenes.sorted_by(scene => scene.index)
  kept_whole = scenes
    .group_by(scene => scene.location)
    .filter((location, there) => there.size > 1 and not loose.has(location))
    .keys()

  LongDay { length: @total, listed: scenes.filter(scene => listed.has(scene)), kept_whole }
}

// Puts some scenes in script order, except that each location's all follow its first.
type ScriptOrder { first_at: Map<Text, Size> }

fn ScriptOrder.of(scenes: [Scene]) -> ScriptOrder {
  var first_at = Map<Text, Size>()
  for scene in scenes {
    edit first = first_at.get_or_insert(scene.location, scene.index)
    first = min(first, scene.index)
  }

  ScriptOrder { first_at }
}

fn ScriptOrder.key(self, scene: Scene) -> (Size, Size) {
  first = @first_at.get(scene.location) else panic("the order was made from this scene")
  (first, scene.index)
}
