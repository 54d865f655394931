// Each row is a scene's location, its cast with spaces between the names, and its eighths.
fn script_of(rows: [(Str, Str, Int)]) -> Breakdown {
  var scenes = List<Scene>()
  for index, (location, names, eighths) in rows {
    cast: List<Text> = names.words().map(name => "{name}")
    scenes.push(Scene {
      index,
      number: "{index + 1}",
      heading: "",
      location,
      cast,
      lines: eighths,
      eighths,
    })
  }

  Breakdown.accept(scenes, measurer.PageTotal { lines: rows.sum(row => row.2), lines_per_page: 8 })
}

// The scene numbers, with a bar between days.
fn planned(target: Eighths, rows: [(Str, Str, Int)]) -> Text {
  plan(script_of(rows), target)
    .map(day => day.scenes.map(scene => scene.number).join(" "))
    .join(" | ")
}

test "scenes at one location are shot together" {
  expect planned(8, [("BARN", "A", 4), ("PIER", "A", 4), ("BARN", "B", 4), ("PIER", "B", 4)])
    == "1 3 | 2 4"
}

test "a location that takes two days is split by cast" {
  expect planned(8, [("BARN", "A", 4), ("BARN", "B", 4), ("BARN", "A", 4), ("BARN", "B", 4)])
    == "1 3 | 2 4"
}

test "small locations share a day with those that have the same cast" {
  expect planned(8, [("BARN", "A B", 4), ("PIER", "C", 4), ("ROAD", "A", 4), ("PARK", "A B", 4)])
    == "1 4 | 2 3"
}

test "a day may reach the target, but not pass it" {
  expect planned(8, [("BARN", "", 5), ("BARN", "", 3)]) == "1 2"
  expect planned(8, [("BARN", "", 5), ("BARN", "", 4)]) == "1 | 2"
}

test "a scene that's longer than the target has a day to itself" {
  expect planned(8, [("BARN", "", 1), ("BARN", "", 9), ("BARN", "", 1)]) == "1 3 | 2"
}

test "no scenes take no days" { expect planned(8, []) == "" }

type Place = barn | pier | road
type Actor = ann | bob | cy
type Short = Int where 1 <= it <= 20

test "any script gets a sound and compact plan" (
  rows: List<(Place, List<Actor>, Short)>,
  target: Short,
) {
  names = rows.map(row => row.1.map(actor => actor.name).join(" "))
  var cells = List<(Str, Str, Int)>()
  for index, (place, _, eighths) in rows { cells.push((place.name, names[index], eighths)) }
  script = script_of(cells)
  days = plan(script, target)

  expect days.flat_map(day => day.scenes).sorted_by(scene => scene.index) == script.scenes
  for index, day in days {
    expect day.total <= target or day.scenes.size == 1
    expect Set.of(day.cast_list()) == Set.of(day.scenes.flat_map(scene => scene.cast))

    // No two days could have been one, and the crew never returns to a location during a day.
    expect days[..index].all(earlier => earlier.total + day.total > target)
    locations = day.scenes.map(scene => scene.location)
    expect locations.chunks_by(location => location).size == Set.of(locations).size
  }

  for location, scenes in script.scenes.group_by(scene => scene.location) {
    if scenes.sum(scene => scene.eighths) <= target {
      expect days.count(day => day.scenes.any(scene => scene.location == location)) == 1
    }
  }
}
