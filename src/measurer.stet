// The older Python measurer, legacy/scene_measurer.py. measurer.py answers this port by calling it.

// A parsed script, which stays in Python while its scenes are queried.
pub foreign type Script

pub type LinesPerPage = Size where it >= 1

// A script is `lines / lines_per_page` pages long.
pub data PageTotal { lines: Size, lines_per_page: LinesPerPage }

pub data Scene {
  index: Size,   // Its place in the script, from 0.
  number: Text,  // What the crew calls it, such as 12A.
  heading: Text,
  location: Text,
  cast: List<Text>,
  lines: Size,
  eighths: Int,  // Not a narrower type, so that a bad count can be reported with its scene.
}

// How a message names this scene.
pub fn Scene.label(self) -> Text { "scene {@number}, {@heading}" }

// Lists scenes below a message, on a line each.
pub fn label_lines(scenes: [Scene]) -> Text {
  claim every scene in scenes { has_line_for(result, scene) }

  var text = ""
  for scene in scenes {
    spec before = text
    line = "\n  {scene.label()}"
    text.add(line)
    proof contains_last(before, line)
  }

  text
}

pub spec fn has_line_for(message: [u8], scene: Scene) -> Bool {
  message.contains("\n  scene ".bytes + scene.number + ", " + scene.heading)
}

proof fn contains_last(start: [u8], end: [u8]) { claim (start + end).contains(end) }

pub data Unmeasurable { reason: Text }

pub port Measurer {
  Script.parse(text: Str) -> Script fails Unmeasurable
  Script.page_total(self) readonly -> PageTotal
  Script.scene_count(self) readonly -> Size

  Script.scene(self, index: Size) readonly -> Scene
    guarded claim result.index == index
}

pub fn Script.scenes(self) -> List<Scene> {
  claim every index, scene in result { scene.index == index }

  // These are all of the measurer's scenes, just as it gave them.
  claim last Measurer.scene_count returned count and count == result.size
  claim every scene in result {
    any Measurer.scene(_, _) returned given { given == scene }
  }

  var scenes = List<Scene>()
  for index in 0..@scene_count() { scenes.push(@scene(index)) }
  scenes
}
