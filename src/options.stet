// The command line.
import cli
import ./lengths { Eighths }

// Measures a screenplay's scenes in eighths of a page, and prints a strip board of shooting days.
pub data Options {
  script: cli.File,  // a screenplay in plain text (Fountain)
  target: Target = Target { length: 5 * lengths.eighths_per_page },  // pages to shoot in a day
  calendars: Calendars,  // the shoot's dates, and when actors and locations can be had
  together: List<cli.AnyText>,  // scenes to shoot on one day, such as 3,12A
}

pub Options is cli.Cli {
  script as "SCRIPT",
  target as "-t --target PAGES",
  calendars as "-c --calendar FILE",
  together as "--together LIST"
}

// As a `cli.File?`, a second calendar would silently replace the first.
pub type Calendars = List<cli.File> where it.size <= 1, "only one calendar can be given"

pub data Target { length: Eighths }

pub Target is Shown {
  fn text(self) -> Text { lengths.format(@length) }
}

pub Target is FromText {
  misfit = "must be a length of at least 1/8, such as 5 or \"4 3/8\""

  fn read(text: Str) -> Target? {
    claim if lengths.parse(text) is some(length) and length >= 1 {
      result is some(target) and target.length == length
    } else {
      result is none
    }

    length = try lengths.parse(text)
    if length == 0 { none } else { Target { length } }
  }
}

// std/cli says of every list that it can be repeated, which isn't so of `Calendars`.
pub fn print_help(help: [LogLine]) {
  for line in help {
    text = line.unquoted()
    is_calendar = text.contains("--calendar")
    Console.print(if is_calendar { text.trim_suffix(" (can be repeated)") } else { text })
  }
}
