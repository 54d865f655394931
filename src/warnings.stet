// Warns of the scenes that paid for very short ones.
import ./breakdown { Breakdown }
import ./lengths { Eighths }
import ./measurer { PageTotal, Scene }

// A message for each scene that's counted as less than it runs.
pub fn about(script: Breakdown) -> List<Text> {
  claim result == script.scenes
    .filter(scene => hides_an_eighth(scene, script.page_total))
    .map(scene => written_warning(scene, script.page_total))

  script.scenes
    .filter(scene => scene.eighths < script.running_length(scene))
    .map(scene => warning(scene, script.running_length(scene)))
}

fn warning(scene: Scene, runs: Eighths) -> Text {
  "warning: {scene.label()}, "
    + "runs {lengths.format(runs)} but is counted as {lengths.format(scene.eighths)}"
}

// Whether a scene's lines would fill a whole eighth more than it's counted as.
spec fn hides_an_eighth(scene: Scene, total: PageTotal) -> Bool {
  (scene.eighths + 1) * total.lines_per_page <= 8 * scene.lines
}

spec fn written_warning(scene: Scene, total: PageTotal) -> [u8] {
  "warning: scene ".bytes
    + scene.number
    + ", "
    + scene.heading
    + ", "
    + "runs "
    + lengths.written(8 * scene.lines / total.lines_per_page)
    + " but is counted as "
    + lengths.written(scene.eighths)
}
