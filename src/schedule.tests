import ./fixtures { script_of }

// The scene numbers, with a bar between days.
fn planned(target: Eighths, rows: [(Str, Str, Int)], lists: [Str] = []) -> Text {
  plan_with(script_of(rows), target, lists.map(text => together.parse(text)))
    .map(day => day.scenes.map(scene => scene.number).join(" "))
    .join(" | ")
}

test "scenes at one location are shot together" {
  expect planned(8, [("BARN", "A", 4), ("PIER", "A", 4), ("BARN", "B", 4), ("PIER", "B", 4)])
    == "1 3 | 2 4"
}

test "a location that takes two days is split by cast" {
  expect planned(8, [("BARN", "A", 4), ("BARN", "B", 4), ("BARN", "A", 4), ("BARN", "B", 4)])
    == "1 3 | 2 4"
}

test "small locations share a day with those that have the same cast" {
  expect planned(8, [("BARN", "A B", 4), ("PIER", "C", 4), ("ROAD", "A", 4), ("PARK", "A B", 4)])
    == "1 4 | 2 3"
}

test "a day may reach the target, but not pass it" {
  expect planned(8, [("BARN", "", 5), ("BARN", "", 3)]) == "1 2"
  expect planned(8, [("BARN", "", 5), ("BARN", "", 4)]) == "1 | 2"
}

test "a scene that's longer than the target has a day to itself" {
  expect planned(8, [("BARN", "", 1), ("BARN", "", 9), ("BARN", "", 1)]) == "1 3 | 2"
}

test "no scenes take no days" { expect planned(8, []) == "" }

// A scene of one eighth at each of these locations, all with the same cast.
fn planned_at(target: Eighths, locations: Str, lists: [Str]) -> Text {
  planned(target, locations.words().map(location => (location, "A", 1)), lists)
}

test "a list's scenes share a day, and the other scenes fill the rest" {
  expect planned_at(2, "A B C D E", ["4,2"]) == "1 3 | 2 4 | 5"
  expect planned_at(2, "A B C D", ["4,1", "3,2"]) == "1 4 | 2 3"
  expect planned_at(2, "A B A C D A", ["5,6"]) == "1 3 | 2 4 | 5 6"
}

test "lists that share a scene count as one" {
  expect planned_at(4, "A B C D E F", ["1,6", "3,5", "5,6"]) == "1 3 5 6 | 2 4"
}

test "lists that are each on one day already change nothing" {
  rows: [(Str, Str, Int); 3] = [("PIER", "A", 1), ("CAFE", "B", 1), ("ROOF", "A", 1)]
  expect planned(3, rows, [each("1,2", "2,3", "1,2,3")]) == "1 3 2"
}

test "a list's day is filled by cast, and its strips are in script order" {
  expect planned(3, [("A", "X", 1), ("B", "X Y", 1), ("C", "X", 1), ("D", "Z", 1)], ["4,1"])
    == "1 3 4 | 2"
}

test "a list's day is filled from each of its own locations first" {
  expect planned_at(3, "A B A A A C", ["1,6"]) == "1 3 6 | 4 5 2"
  expect planned_at(3, "A B C C C C", ["1,5"]) == "1 3 5 | 2 4 6"
}

test "a location that fits in one day comes whole, with its strips together" {
  expect planned_at(3, "A B C A", ["1,3"]) == "1 4 3 | 2"
  expect planned_at(4, "A B C A D", ["1,3", "4,5"]) == "1 4 3 5 | 2"
}

test "a location that takes several days may be split anywhere" {
  expect planned_at(2, "A A A", ["1,3"]) == "1 3 | 2"
  expect planned_at(2, "A A A B B B", ["2,5"]) == "1 3 | 2 5 | 4 6"
}

// For each day that's too long: its length, its listed scenes and the locations that came whole.
fn refused_at(target: Eighths, locations: Str, lists: [Str]) -> Text {
  planned_at(target, locations, lists) catch Overfull(e) {
    e.days
      .map(day => {
        named = day.listed_scenes.map(scene => scene.number) + day.kept_whole
        "{day.length}: {named.join(" ")}"
      })
      .join(" | ")
  }
}

test "lists that can't fit in a day are refused" {
  expect refused_at(2, "A B C D", ["3,2", "2,1"]) == "3: 1 2 3"
  expect refused_at(2, "A A A B", ["1,2,3"]) == "3: 1 2 3"
  expect refused_at(1, "A B C D", ["2,4", "1,3"]) == "2: 1 3 | 2: 2 4"
  expect planned(8, [("BARN", "", 9), ("PIER", "", 1)], ["1,2"]) fails Overfull { .. }
}

test "a location that fits in one day isn't split to make room for a list" {
  expect refused_at(2, "A B A", ["1,2"]) == "3: 1 2 A"
  expect refused_at(3, "A B A C", ["1,2", "3,4"]) == "4: 1 2 3 4 A"
}

type Place = barn | pier | road
type Actor = ann | bob | cy
type Short = Int where 1 <= it <= 20

test "any script gets a sound and compact plan" (
  rows: List<(Place, List<Actor>, Short)>,
  target: Short,
) {
  names = rows.map(row => row.1.map(actor => actor.name).join(" "))
  var cells = List<(Str, Str, Int)>()
  for index, (place, _, eighths) in rows { cells.push((place.name, names[index], eighths)) }
  script = script_of(cells)
  days = plan(script, target)

  expect days.flat_map(day => day.scenes).sorted_by(scene => scene.index) == script.scenes
  for index, day in days {
    expect day.total <= target or day.scenes.size == 1
    expect Set.of(day.cast_list()) == Set.of(day.scenes.flat_map(scene => scene.cast))

    // No two days could have been one, and the crew never returns to a location during a day.
    expect days[..index].all(earlier => earlier.total + day.total > target)
    locations = day.scenes.map(scene => scene.location)
    expect locations.chunks_by(location => location).size == Set.of(locations).size
  }

  for location, scenes in script.scenes.group_by(scene => scene.location) {
    if scenes.sum(scene => scene.eighths) <= target {
      expect days.count(day => day.scenes.any(scene => scene.location == location)) == 1
    }
  }
}

type Tiny = Int where 1 <= it <= 3
type TinyTarget = Int where 2 <= it <= 9
type SceneNumber = Int where 1 <= it <= 6

// Every way to divide this many scenes among days, as each scene's day.
fn all_ways(scenes: Size) -> List<List<Int>> {
  var ways: List<List<Int>> = [[]]
  for _ in 0..scenes {
    ways = ways.flat_map(way => List.filled_by((way.max() else -1) + 2, day => way + [day]))
  }

  ways
}

fn way_of(days: [Day]) -> List<Int> {
  var way = List.filled(days.sum(day => day.scenes.size), 0)
  for index, day in days {
    for scene in day.scenes { way[scene.index] = index }
  }

  way
}

// Whether a way keeps to the target, the lists and the rule against splitting a location.
fn is_allowed(way: [Int], scenes: [Scene], target: Int, lists: [List<Int>]) -> Bool {
  for _, day in scenes.group_by(scene => way[scene.index]) {
    if day.size > 1 and day.sum(scene => scene.eighths) > target { return false }
  }

  for _, there in scenes.group_by(scene => scene.location) {
    is_split = there.any(scene => way[scene.index] != way[there[0].index])
    if is_split and there.sum(scene => scene.eighths) <= target { return false }
  }

  lists.all(list => list.all(number => way[number - 1] == way[list[0] - 1]))
}

test "lists get a sound plan if any way allows them, and the usual one if that does" (
  rows: [(Place, Actor, Tiny); 6],
  target: TinyTarget,
  drawn: [(SceneNumber, SceneNumber, SceneNumber?)?; 3],
) {
  script = script_of(rows.map(((place, actor, eighths)) => (place.name, actor.name, Int(eighths))))
  numbers = drawn
    .filter_map(list => list)
    .map(((first, second, third)) => Set.of([Int(first), second, third else first]).keys())
    .filter(list => list.size > 1)

  lists = numbers.map(list => together.parse(list.map(number => "{number}").join(",")))
  if not all_ways(6).any(way => is_allowed(way, script.scenes, target, numbers)) {
    expect plan_with(script, target, lists) fails Overfull { .. }
    _ = plan_with(script, target, lists) catch overfull {
      // Each day that's named has whole lists, which can't be done even without the others.
      expect not overfull.days.is_empty()
      for day in overfull.days {
        named = day.listed_scenes.map(scene => Int(scene.index) + 1)
        own = numbers.filter(list => list.any(number => named.has(number)))
        expect named == Set.of(own.flatten()).keys().sorted()
        expect not all_ways(6).any(way => is_allowed(way, script.scenes, target, own))
      }
    }

    return
  }

  days = plan_with(script, target, lists)
  expect days.flat_map(day => day.scenes).sorted_by(scene => scene.index) == script.scenes
  expect is_allowed(way_of(days), script.scenes, target, numbers)
  for index, day in days {
    expect days[..index].all(earlier => earlier.total + day.total > target)
    locations = day.scenes.map(scene => scene.location)
    expect locations.chunks_by(location => location).size == Set.of(locations).size
  }

  usual = plan(script, target)
  if is_allowed(way_of(usual), script.scenes, target, numbers) { expect days == usual }

  // The order of the lists doesn't matter.
  expect plan_with(script, target, lists.reversed()) == days
}
