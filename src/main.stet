// eighths SCRIPT [--target PAGES] [--calendar FILE] [--together LIST]...
//
// Has the Python measurer count a script's eighths, checks the counts, and prints a strip board.
import cli
import io
import ./board
import ./breakdown { Breakdown, Refusal }
import ./calendar_file { BadCalendar }
import ./dating { Undatable }
import ./measurer { Measurer, Script }
import ./options { Options, print_help }
import ./schedule { Overfull }
import ./together { BadList }
import ./warnings

// The only other thing that's printed on standard output is the command's help.
claim never uses Stdout except [run, cli.read, cli.report, print_help]

fn run(options: Options) {
  // The measurer is given the file's text, and the counts that are checked are its own.
  claim before Measurer.parse(text) { last io.read_text returned given and given == text }
  claim before Breakdown.accept(scenes, page_total) {
    (last Script.scenes returned measured and measured == scenes)
      and (last Measurer.page_total returned total and total == page_total)
  }

  // It prints the board for the accepted counts and the user's target and lists, and nothing else.
  claim before together.parse_all(texts) { texts == options.together.map(list => list.text()) }
  claim before together.check_numbers(lists, scenes) {
    (last together.parse_all returned chosen and identical(chosen, lists))
      and (last Breakdown.accept returned checked and checked.scenes == scenes)
  }

  claim before io.write_stdout(_) { together.check_numbers returned _ }
  claim before board.strip_board(accepted, target, lists) {
    target == options.target.length
      and (last together.parse_all returned chosen and identical(chosen, lists))
      and (last Breakdown.accept returned checked and checked == accepted)
  }

  // If there's a calendar, it's the dated board, for the calendar that was read from its file.
  claim before calendar_file.parse(text, scenes) {
    (last io.read_text returned given and given == text)
      and (last Breakdown.accept returned checked and checked.scenes == scenes)
  }

  claim before board.dated_board(accepted, target, calendar, lists) {
    target == options.target.length
      and (last together.parse_all returned chosen and identical(chosen, lists))
      and (last Breakdown.accept returned checked and checked == accepted)
      and (last calendar_file.parse returned given and identical(given, calendar))
  }

  claim before io.write_stdout(output) {
    if options.calendars.is_empty() {
      last board.strip_board returned text and text == output
    } else {
      last board.dated_board returned text and text == output
    }
  }

  // There's no board unless as many calendars were read as were given.
  claim if succeeds { calendar_file.parse.calls.size == options.calendars.size }

  claim never uses Stdout except [io.write_stdout]
  claim if options.calendars.is_empty() {
    io.read_text.calls.size <= 1
      and calendar_file.parse never called
      and board.dated_board never called
  }

  claim if succeeds {
    if options.calendars.is_empty() {
      last board.strip_board returned text and io.printed() == text.bytes
    } else {
      last board.dated_board returned text and io.printed() == text.bytes
    }
  }

  // Any warnings about the accepted counts go to standard error, once, and nothing else does.
  claim before warnings.about(counts) {
    last Breakdown.accept returned checked and checked == counts
  }

  claim after Breakdown.accept(_, _) returned _ { warnings.about called }
  claim after warnings.about(_) returned lines { lines.is_empty() or io.print_error called }
  claim before io.print_error(message) {
    last warnings.about returned lines
      and not lines.is_empty()
      and message == lines.map(line => "eighths: {line}").join("\n")
  }

  claim io.print_error.calls.size <= 1
  claim never uses Stderr except [io.print_error]

  lists = together.parse_all(options.together.map(list => list.text()))
  text = io.read_text(options.script.path())
  script = Script.parse(text)
  accepted = Breakdown.accept(script.scenes(), script.page_total())
  warned = warnings.about(accepted)
  if not warned.is_empty() { tell(warned) }

  together.check_numbers(lists, accepted.scenes)
  output = if options.calendars is [file] {
    calendar = calendar_file.parse(io.read_text(file.path()), accepted.scenes)
    board.dated_board(accepted, options.target.length, calendar, lists)
  } else {
    board.strip_board(accepted, options.target.length, lists)
  }

  io.write_stdout(output) catch e { fail OutputLost { cause: e } }
}

data OutputLost { cause: io.Error }

fn stop(exit_code: u8, messages: [Text]) -> u8 {
  tell(messages)
  exit_code
}

// Prints each message on standard error, after the command's name.
fn tell(messages: [Text]) {
  io.print_error(messages.map(message => "eighths: {message}").join("\n"))
}

fn main() -> u8 {
  claim before run(options) {
    last cli.read<Options> returned given and identical(given, options)
  }

  claim cli.read<Options> called
  claim if print_help called { run never called }
  claim after cli.read<Options>(_, _, _, _, _) returned _ { run called }
  claim if run called { (result == 0) == (run returned _) }

  // Accepted counts get a board, unless a list is wrong or can't fit in a day, or a calendar can't
  // be read or no order fits it. Refused ones get their explanation.
  claim after Breakdown.accept(_, _) returned _ {
    io.write_stdout called
      or together.check_numbers failed _
      or board.strip_board failed _
      or io.read_text failed _
      or calendar_file.parse failed _
      or board.dated_board failed _
  }

  claim after Breakdown.accept(_, _) failed Refusal(refusal) {
    any io.print_error(message) returned _ { message == "eighths: ".bytes + refusal.message() }
  }

  claim after board.dated_board(_, _, _, _) failed Undatable(undatable) {
    any io.print_error(message) returned _ { message == "eighths: ".bytes + undatable.message() }
  }

  options = cli.read<Options>("eighths", prints_help: false) catch e {
    if e.reason is not :help { return cli.report(e) }
    print_help(e.help)
    return 0
  }

  run(options) catch failure {
    return match failure {
      Refusal(e) => stop(1, [e.message()])
      measurer.Unmeasurable(e) => stop(1, [e.reason])
      Undatable(e) => stop(1, [e.message()])
      Overfull(e) => stop(1, e.messages())
      BadList(e) => stop(2, [e.message()])
      BadCalendar(e) => stop(2, [e.message()])
      io.Error(e) => stop(2, ["{e}"])
      OutputLost(e) => stop(3, ["the board is incomplete: {e.cause}"])
    }
  }

  0
}
