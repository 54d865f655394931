// Decides whether to accept the measurer's counts.
//
// The check isn't a `guarded claim` on the port, since breaking one of those is a panic, which
// couldn't name the scenes.
import ./lengths { Eighths, eighths_per_page }
import ./measurer { PageTotal, Scene }

// A script's scenes, with counts that have been accepted.
pub type Breakdown { pub readonly scenes: List<Scene>, pub readonly page_total: PageTotal }
  claim every index, scene in @scenes { scene.index == index }
  claim every scene in @scenes { scene.eighths >= 1 }
  claim covers_exactly(@scenes.sum(scene => scene.eighths), @page_total)

pub type Fault = under_one_eighth | sum_too_high | sum_too_low
pub data Refusal { fault: Fault, expected: Eighths, scenes: List<Scene> }

// Whether this many eighths hold the whole script, and one fewer wouldn't.
pub spec fn covers_exactly(eighths: Int, total: PageTotal) -> Bool {
  (eighths - 1) * total.lines_per_page < 8 * total.lines <= eighths * total.lines_per_page
}

pub fn Breakdown.accept(scenes: [Scene], page_total: PageTotal) -> Breakdown {
  require every index, scene in scenes { scene.index == index }
  claim succeeds
    == (scenes.all(scene => scene.eighths >= 1)
      and covers_exactly(scenes.sum(scene => scene.eighths), page_total))
  claim if succeeds { result.scenes == scenes and result.page_total == page_total }

  if refusal(scenes, page_total) is some(reason) { fail reason }
  Breakdown { scenes, page_total }
}

fn refusal(scenes: [Scene], page_total: PageTotal) -> Refusal? {
  // A refusal names at least one scene, and only the script's own.
  claim if result is some(refused) and scenes.size > 0 { refused.scenes.size > 0 }
  claim if result is some(refused) {
    every scene in refused.scenes { scenes.has(scene) }
  }

  claim every scene in scenes {
    if scene.eighths < 1 { result is some(refused) and refused.scenes.has(scene) }
  }

  lines_per_page = page_total.lines_per_page
  expected = rounded_up(page_total.lines, lines_per_page)
  too_short = scenes.filter(scene => scene.eighths < 1)
  if not too_short.is_empty() {
    return Refusal { fault: :under_one_eighth, expected, scenes: too_short }
  }

  // Nothing limits a wrong count, so the sum may not fit in an Int.
  sum = scenes.sum(scene => i128(scene.eighths))
  if sum == expected { return none }

  (fault, involved) = if sum > expected {
    (Fault.sum_too_high, scenes.filter(s => s.eighths > rounded_down(s.lines, lines_per_page)))
  } else {
    (Fault.sum_too_low, scenes.filter(s => s.eighths < rounded_up(s.lines, lines_per_page)))
  }

  // If no scene is off that way, the lines themselves don't add up, and any scene could be why.
  Refusal { fault, expected, scenes: if involved.is_empty() { copy scenes } else { involved } }
}

fn rounded_up(lines: Size, lines_per_page: measurer.LinesPerPage) -> Eighths {
  (lines * eighths_per_page).ceil_div(lines_per_page)
}

fn rounded_down(lines: Size, lines_per_page: measurer.LinesPerPage) -> Eighths {
  lines * eighths_per_page / lines_per_page
}
