// Why regrouping keeps the rules, and only refuses lists that no plan could hold.
part of schedule

// They're the same scenes, and no location or list is spread over more days than it was.
spec fn splits_nothing(days: [Day], before: [Day]) -> Bool {
  length_of(days) == length_of(before)
    and (every scene: Scene { times_shot(days, scene) == times_shot(before, scene) })
    and (every location: Text { days_at(days, location) <= days_at(before, location) })
    and every list: SceneList { days_with(days, list) <= days_with(before, list) }
}

// Each of its scenes is from one of the parts that have a scene of this list.
spec fn is_joined_from(day: Day, parts: [Day], list: SceneList) -> Bool {
  every scene in day.scenes {
    any part in parts { has_any(part, list) and part.scenes.has(scene) }
  }
}

spec fn has_any(part: Day, list: SceneList) -> Bool {
  part.scenes.any(scene => list.numbers.has(scene.number))
}

spec fn day_of(days: [Day], scene: Scene) -> Int? { days.find_where(day => day.scenes.has(scene)) }

spec fn keeps_whole(days: [Day], part: Day) -> Bool {
  every scene in part.scenes { day_of(days, scene) == day_of(days, part.scenes[0]) }
}

// Any sound plan has all of its scenes on one day.
spec fn is_forced(part: Day, script: Breakdown, target: Int, lists: [SceneList]) -> Bool {
  every rival: List<Day> {
    if is_sound(rival, script, target, lists) { keeps_whole(rival, part) }
  }
}

// A part that isn't forced is a day at a long location, which fits and has no listed scene.
spec fn is_accounted_for(part: Day, script: Breakdown, target: Int, lists: [SceneList]) -> Bool {
  is_forced(part, script, target, lists)
    or keeps_to(part, target) and every list in lists { not has_any(part, list) }
}

proof fn in_script(parts: [Day], part: Day, script: Breakdown) {
  require every scene: Scene { times_shot(parts, scene) == script.scenes.count_of(scene) }
  require parts.has(part)
  claim every scene in part.scenes { script.scenes.has(scene) }
  claim every scene: Scene { part.scenes.count_of(scene) <= 1 }
}

proof fn has_a_day(days: [Day], scene: Scene, script: Breakdown) {
  require times_shot(days, scene) == script.scenes.count_of(scene), script.scenes.has(scene)
  claim day_of(days, scene) is some(at) and 0 <= at < days.size and days[at].scenes.has(scene)
}

proof fn location_is_forced(part: Day, script: Breakdown, target: Int, lists: [SceneList]) {
  require every scene in part.scenes {
    script.scenes.has(scene) and scene.location == part.scenes[0].location
  }

  require part.scenes.size == 1 or length_at(script.scenes, part.scenes[0].location) <= target
  claim is_forced(part, script, target, lists)

  prove every rival: List<Day> {
    if is_sound(rival, script, target, lists) { keeps_whole(rival, part) }
  } by {
    prove every scene in part.scenes { day_of(rival, scene) == day_of(rival, part.scenes[0]) } by {
      has_a_day(rival, scene, script)
      has_a_day(rival, part.scenes[0], script)
    }
  }
}

proof fn same_day(days: [Day], one: Scene, other: Scene, list: SceneList, script: Breakdown) {
  require every scene: Scene { times_shot(days, scene) == script.scenes.count_of(scene) }
  require days_with(days, list) <= 1
  require script.scenes.has(one), list.numbers.has(one.number)
  require script.scenes.has(other), list.numbers.has(other.number)
  claim day_of(days, one) == day_of(days, other)

  has_a_day(days, one, script)
  has_a_day(days, other, script)
}

proof fn joining_is_forced(
  day: Day,
  parts: [Day],
  list: SceneList,
  script: Breakdown,
  target: Int,
  lists: [SceneList],
) {
  require every scene: Scene { times_shot(parts, scene) == script.scenes.count_of(scene) }
  require every part in parts { is_accounted_for(part, script, target, lists) }
  require any each in lists { identical(each, list) }
  require is_joined_from(day, parts, list)
  claim is_forced(day, script, target, lists)

  prove every rival: List<Day> {
    if is_sound(rival, script, target, lists) { keeps_whole(rival, day) }
  } by {
    prove every one in parts {
      every other in parts {
        if has_any(one, list) and has_any(other, list) {
          day_of(rival, one.scenes[0]) == day_of(rival, other.scenes[0])
        }
      }
    } by {
      in_script(parts, other, script)  // The rival only has days for the script's own scenes.
      if one.scenes.first_where(scene => list.numbers.has(scene.number)) is some(first)
          and other.scenes.first_where(scene => list.numbers.has(scene.number)) is some(second) {
        same_day(rival, first, second, list, script)
      }
    }
  }
}

proof fn no_plan_holds(
  part: Day,
  parts: [Day],
  script: Breakdown,
  target: Int,
  lists: [SceneList],
) {
  require every scene: Scene { times_shot(parts, scene) == script.scenes.count_of(scene) }
  require parts.has(part), not keeps_to(part, target), is_forced(part, script, target, lists)
  claim every rival: List<Day> { not is_sound(rival, script, target, lists) }

  in_script(parts, part, script)
  prove every rival: List<Day> {
    if is_sound(rival, script, target, lists) { false }
  } by {
    prove keeps_whole(rival, part)
    has_a_day(rival, part.scenes[0], script)
    if day_of(rival, part.scenes[0]) is some(at) {
      prove every scene in part.scenes { rival[at].scenes.has(scene) } by {
        has_a_day(rival, scene, script)
      }

      is_no_longer(part.scenes, rival[at].scenes)
    }
  }
}

proof fn is_no_longer(some_of: [Scene], scenes: [Scene]) {
  require every scene: Scene { some_of.count_of(scene) <= scenes.count_of(scene) }
  require every scene in scenes { scene.eighths >= 1 }
  claim some_of.size <= scenes.size
  claim some_of.sum(scene => scene.eighths) <= scenes.sum(scene => scene.eighths)

  if some_of.last() is some(last) {
    count_of_positive(scenes, last)
    if scenes.find(last) is some(at) {
      is_no_longer(some_of[..some_of.size - 1], scenes.without(at))
    }
  }
}

proof fn reordering_splits_nothing(days: [Day], before: [Day]) {
  require is_permutation(days, before)
  claim splits_nothing(days, before)
}
