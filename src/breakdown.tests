import ./fixtures { Sketch, numbered_scenes }

// Each pair is a scene's lines and its count. A page here has 80 lines, so an eighth is 10.
fn verdict(total_lines: Size, pairs: [(Size, Int)]) -> Text {
  scenes = numbered_scenes(pairs.map(((lines, eighths)) => Sketch { lines, eighths }))
  _ = Breakdown.accept(scenes, PageTotal { lines: total_lines, lines_per_page: 80 }) catch e {
    return "{e.fault.name}: {e.scenes.map(scene => scene.number).join(" ")}"
  }

  "accepted"
}

test "the page total is rounded up to the next eighth, unless it's exact" {
  expect verdict(80, [(30, 3), (50, 5)]) == "accepted"
  expect verdict(81, [(30, 3), (51, 6)]) == "accepted"
  expect verdict(81, [(30, 3), (51, 5)]) == "sum_too_low: 2"
  expect verdict(80, [(30, 3), (50, 6)]) == "sum_too_high: 2"
}

test "a count under one eighth is refused, even if the sum is right" {
  expect verdict(80, [(5, 0), (70, 9), (5, -1)]) == "under_one_eighth: 1 3"
}

test "a wrong sum names the scenes that are off in its direction" {
  expect verdict(80, [(15, 3), (25, 2), (20, 2), (20, 3)]) == "sum_too_high: 1 4"
  expect verdict(80, [(15, 2), (25, 2), (20, 2), (20, 1)]) == "sum_too_low: 2 4"
}

test "if the scenes' lines miss part of the script, every scene is named" {
  expect verdict(80, [(30, 3), (40, 4)]) == "sum_too_low: 1 2"
}

test "counts can't overflow their way to the right sum" {
  huge = Int.max_value()
  expect verdict(80, [(10, huge), (10, huge), (60, 10)]) == "sum_too_high: 1 2 3"
}
