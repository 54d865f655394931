// Decides whether to accept the measurer's counts.
//
// The check isn't a `guarded claim` on the port, since breaking one of those is a panic, which
// couldn't name the scenes.
import ./lengths { Eighths, eighths_per_page }
import ./measurer { PageTotal, Scene }

// A script's scenes, with counts that have been accepted.
pub type Breakdown { pub readonly scenes: List<Scene>, pub readonly page_total: PageTotal }
  claim every index, scene in @scenes { scene.index == index }
  claim every scene in @scenes { scene.eighths >= 1 }
  claim covers_exactly(@scenes.sum(scene => scene.eighths), @page_total)

pub type Fault = under_one_eighth | sum_too_high | sum_too_low
pub data Refusal { fault: Fault, expected: Eighths, scenes: List<Scene> }

pub fn Refusal.message(self) -> Text {
  claim every scene in @scenes { names(result, scene) }

  total = "the script's page total of {lengths.format(@expected)}"
  var text = match @fault {
    :under_one_eighth => "every scene needs at least one eighth, and these don't have it:"
    :sum_too_high => "the counts add up to more than {total}. These scenes are involved:"
    :sum_too_low => "the counts add up to less than {total}. These scenes are involved:"
  }

  for scene in @scenes {
    count = if Eighths.of(scene.eighths) is some(length) {
      lengths.format(length)
    } else {
      "less than 0"
    }

    text.add("\n  {scene.label()}: ")
    text.add("{scene.lines.with_noun("line", "lines")}, counted as {count}")
  }

  text
}

spec fn names(message: [u8], scene: Scene) -> Bool {
  message.contains("\n  scene ".bytes + scene.number + ", " + scene.heading + ": ")
}

// Whether this many eighths hold the whole script, and one fewer wouldn't.
pub spec fn covers_exactly(eighths: Int, total: PageTotal) -> Bool {
  (eighths - 1) * total.lines_per_page < 8 * total.lines <= eighths * total.lines_per_page
}

pub fn Breakdown.accept(scenes: [Scene], page_total: PageTotal) -> Breakdown {
  require every index, scene in scenes { scene.index == index }
  claim succeeds
    == (scenes.all(scene => scene.eighths >= 1)
      and covers_exactly(scenes.sum(scene => scene.eighths), page_total))
  claim if succeeds { result.scenes == scenes and result.page_total == page_total }
  claim if fails Refusal(refused) { refusal(scenes, page_total) == some(refused) }

  if refusal(scenes, page_total) is some(reason) { fail reason }
  Breakdown { scenes, page_total }
}

// A scene's own lines in eighths, rounded down. Its count is less if it paid for very short scenes.
pub fn Breakdown.running_length(self, scene: Scene) -> Eighths {
  claim result == 8 * scene.lines / @page_total.lines_per_page

  rounded_down(scene.lines, @page_total.lines_per_page)
}

fn refusal(scenes: [Scene], page_total: PageTotal) -> Refusal? {
  // A refusal names at least one scene, and only the script's own.
  claim if result is some(refused) and scenes.size > 0 { refused.scenes.size > 0 }
  claim if result is some(refused) {
    every scene in refused.scenes { scenes.has(scene) }
  }

  claim every scene in scenes {
    if scene.eighths < 1 { result is some(refused) and refused.scenes.has(scene) }
  }

  // It gives the right reason, and for a wrong sum, the scenes that are off in the same direction.
  claim if result is some(refused) { covers_exactly(refused.expected, page_total) }
  claim if result is some(refused) {
    match refused.fault {
      :under_one_eighth => refused.scenes == scenes.filter(scene => scene.eighths < 1)
      :sum_too_high => scenes.sum(scene => scene.eighths) > refused.expected
        and refused.scenes
          == some_or_all(scenes.filter(scene => excess(scene, page_total) > 0), scenes)
      :sum_too_low => scenes.sum(scene => scene.eighths) < refused.expected
        and refused.scenes
          == some_or_all(scenes.filter(scene => excess(scene, page_total) < 0), scenes)
    }
  }

  lines_per_page = page_total.lines_per_page
  expected = rounded_up(page_total.lines, lines_per_page)
  too_short = scenes.filter(scene => scene.eighths < 1)
  if not too_short.is_empty() {
    return Refusal { fault: :under_one_eighth, expected, scenes: too_short }
  }

  // Nothing limits a wrong count, so the sum may not fit in an Int.
  sum = scenes.sum(scene => i128(scene.eighths))
  if sum == expected { return none }

  (fault, involved) = if sum > expected {
    (Fault.sum_too_high, scenes.filter(s => s.eighths > rounded_down(s.lines, lines_per_page)))
  } else {
    (Fault.sum_too_low, scenes.filter(s => s.eighths < rounded_up(s.lines, lines_per_page)))
  }

  // If no scene is off that way, the lines themselves don't add up, and any scene could be why.
  Refusal { fault, expected, scenes: if involved.is_empty() { copy scenes } else { involved } }
}

// How much longer a scene's count is than its lines run, in eighths of a line.
spec fn excess(scene: Scene, total: PageTotal) -> Int {
  scene.eighths * total.lines_per_page - 8 * scene.lines
}

spec fn some_or_all(chosen: [Scene], scenes: [Scene]) -> [Scene] {
  if chosen.is_empty() { scenes } else { chosen }
}

fn rounded_up(lines: Size, lines_per_page: measurer.LinesPerPage) -> Eighths {
  (lines * eighths_per_page).ceil_div(lines_per_page)
}

fn rounded_down(lines: Size, lines_per_page: measurer.LinesPerPage) -> Eighths {
  lines * eighths_per_page / lines_per_page
}
