// Scenes and dates for the tests that don't call the measurer.
import time { Date }
import ./breakdown { Breakdown }
import ./measurer { PageTotal, Scene }

// As much of a scene as a test cares about.
pub data Sketch {
  number: Text? = none,  // By default, it's the scene's place in the script.
  heading: Text = "",
  location: Text = "",
  cast: List<Text> = [],
  lines: Size? = none,  // By default, it has a line for each eighth.
  eighths: Int,
}

pub fn numbered_scenes(sketches: [Sketch]) -> List<Scene> {
  List.filled_by(sketches.size, index => {
    sketch = sketches[index]
    Scene {
      index,
      number: sketch.number else "{index + 1}",
      heading: sketch.heading,
      location: sketch.location,
      cast: sketch.cast,
      lines: sketch.lines else Size(sketch.eighths),
      eighths: sketch.eighths,
    }
  })
}

// The page total is whatever the counts add up to, at eight lines to a page.
pub fn breakdown_of(sketches: [Sketch]) -> Breakdown {
  total = PageTotal { lines: sketches.sum(sketch => sketch.eighths), lines_per_page: 8 }
  Breakdown.accept(numbered_scenes(sketches), total)
}

// Each row is a scene's location, its cast with spaces between the names, and its eighths.
pub fn script_of(rows: [(Str, Str, Int)]) -> Breakdown {
  breakdown_of(rows.map(((location, names, eighths)) => {
    Sketch { location, cast: names.words().map(name => "{name}"), eighths }
  }))
}

// A day of March 2027, which starts on a Monday.
pub fn march(day: Int) -> Date { Date.of(2027, 3, day) else panic("March has no such day") }
