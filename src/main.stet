// eighths SCRIPT [--target PAGES] [--calendar FILE] [--together LIST]...
//
// Has the Python measurer count a script's eighths, checks the counts, and prints a strip board.
import cli
import io
import ./board
import ./breakdown { Breakdown, Refusal }
import ./calendar_file { BadCalendar }
import ./dating { Undatable }
import ./measurer { Measurer, Script }
import ./options { Options, print_help }
import ./schedule { Overfull }
import ./together { BadList, SceneList }
import ./warnings

// The only other thing that's printed on standard output is the command's help.
claim never uses Stdout except [run, cli.read, cli.report, print_help]

fn run(options: Options) {
  // Each step is given the accepted counts, and the user's own lists and options.
  claim before together.parse_all(texts) { texts == options.together.map(list => list.text()) }
  claim before warn(script) { was_measured(script) }
  claim before board_for(script, lists, given) {
    was_measured(script) and were_parsed(lists) and identical(given, options)
  }

  // Accepted counts are warned of once, and nothing else goes to standard error.
  claim after Breakdown.accept(_, _) returned _ { warn called }
  claim io.print_error.calls.size <= 1
  claim never uses Stderr except [warn]

  // The board goes to standard output, and nothing else does.
  claim before io.write_stdout(output) { last board_for returned text and text == output }
  claim if succeeds { last board_for returned text and io.printed() == text.bytes }
  claim never uses Stdout except [io.write_stdout]

  // With no calendar, only the script is read.
  claim if options.calendars.is_empty() { io.read_text.calls.size <= 1 }

  lists = together.parse_all(options.together.map(list => list.text()))
  script = measure(options.script)
  warn(script)
  output = board_for(script, lists, options)
  io.write_stdout(output) catch e { fail OutputLost { cause: e } }
}

spec fn was_measured(script: Breakdown) -> Bool {
  last measure returned measured and measured == script
}

spec fn were_parsed(lists: [SceneList]) -> Bool {
  last together.parse_all returned parsed and identical(parsed, lists)
}

// Has the measurer count a script's eighths, and checks them.
fn measure(file: cli.File) -> Breakdown {
  // The measurer is given the file's text, and the counts that are checked are its own.
  claim before Measurer.parse(text) { last io.read_text returned given and given == text }
  claim before Breakdown.accept(scenes, page_total) {
    (last Script.scenes returned measured and measured == scenes)
      and (last Measurer.page_total returned total and total == page_total)
  }

  claim if succeeds {
    last Breakdown.accept returned accepted and accepted == result
  }

  script = Script.parse(io.read_text(file.path()))
  Breakdown.accept(script.scenes(), script.page_total())
}

fn warn(script: Breakdown) {
  claim warnings.about(script).is_empty() or io.print_error called
  claim before io.print_error(text) {
    not warnings.about(script).is_empty()
      and text == warnings.about(script).map(line => "eighths: {line}").join("\n")
  }

  claim never uses Stderr except [io.print_error]

  messages = warnings.about(script)
  if not messages.is_empty() { tell(messages) }
}

// The strip board, which is dated if there's a calendar.
fn board_for(script: Breakdown, lists: [SceneList], options: Options) -> Text {
  // There's no board unless the lists' numbers were checked, and each calendar was read.
  claim before together.check_numbers(checked, scenes) {
    identical(checked, lists) and scenes == script.scenes
  }

  claim before calendar_file.parse(text, scenes) {
    scenes == script.scenes and last io.read_text returned given and given == text
  }

  claim if succeeds { together.check_numbers returned _ }
  claim if succeeds { calendar_file.parse.calls.size == options.calendars.size }

  // It's the board for this script, target and lists, and for the calendar that was read.
  claim if succeeds and options.calendars.is_empty() {
    board.strip_board(script, options.target.length, lists) returned result
  }

  claim if succeeds and not options.calendars.is_empty() {
    last calendar_file.parse returned calendar
      and board.dated_board(script, options.target.length, calendar, lists) returned result
  }

  claim if options.calendars.is_empty() {
    calendar_file.parse never called and board.dated_board never called
  }

  together.check_numbers(lists, script.scenes)
  [file] = options.calendars else return board.strip_board(script, options.target.length, lists)
  calendar = calendar_file.parse(io.read_text(file.path()), script.scenes)
  board.dated_board(script, options.target.length, calendar, lists)
}

data OutputLost { cause: io.Error }

fn stop(exit_code: u8, messages: [Text]) -> u8 {
  tell(messages)
  exit_code
}

// Prints each message on standard error, after the command's name.
fn tell(messages: [Text]) {
  io.print_error(messages.map(message => "eighths: {message}").join("\n"))
}

fn main() -> u8 {
  claim before run(options) {
    last cli.read<Options> returned given and identical(given, options)
  }

  claim cli.read<Options> called
  claim if print_help called { run never called }
  claim after cli.read<Options>(_, _, _, _, _) returned _ { run called }
  claim if run called { (result == 0) == (run returned _) }

  // Accepted counts get a board, unless a list is wrong or can't fit in a day, or a calendar can't
  // be read or no order fits it. Refused ones get their explanation.
  claim after Breakdown.accept(_, _) returned _ {
    io.write_stdout called
      or together.check_numbers failed _
      or board.strip_board failed _
      or io.read_text failed _
      or calendar_file.parse failed _
      or board.dated_board failed _
  }

  claim after Breakdown.accept(_, _) failed Refusal(refusal) {
    any io.print_error(message) returned _ { message == "eighths: ".bytes + refusal.message() }
  }

  claim after board.dated_board(_, _, _, _) failed Undatable(undatable) {
    any io.print_error(message) returned _ { message == "eighths: ".bytes + undatable.message() }
  }

  options = cli.read<Options>("eighths", prints_help: false) catch e {
    if e.reason is not :help { return cli.report(e) }
    print_help(e.help)
    return 0
  }

  run(options) catch failure {
    return match failure {
      Refusal(e) => stop(1, [e.message()])
      measurer.Unmeasurable(e) => stop(1, [e.reason])
      Undatable(e) => stop(1, [e.message()])
      Overfull(e) => stop(1, e.messages())
      BadList(e) => stop(2, [e.message()])
      BadCalendar(e) => stop(2, [e.message()])
      io.Error(e) => stop(2, ["{e}"])
      OutputLost(e) => stop(3, ["the board is incomplete: {e.cause}"])
    }
  }

  0
}
