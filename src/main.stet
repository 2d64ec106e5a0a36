// shelter RULES BUILDING
//
// Judges a building by a rulebook, and prints what each of its rooms counts as, and why.
import cli
import io
import json
import system
import ./explain
import ./plan { Plan }
import ./report { Report }
import ./rulebook { Invalid }
import ./shelter
import ./space { Compass }

// Says what each room of a building counts as, and which blocks are to blame if it falls short.
data Options {
  rules: cli.File,     // the materials, furnishings and room types
  building: cli.File,  // the block map, what stands in it, and the weather
  wind: Compass?,      // where the wind comes from, in place of the file's
  speed: u8?,          // the wind's speed in m/s, in place of the file's
  json: Bool,          // print the whole report as JSON
}

Options is cli.Cli {
  rules as "RULES"
  building as "BUILDING"
  wind as "--wind"
}

// Each case holds the message for the user.
type Failure = bad_input(Text) | write_failed(Text)

fn load<T: Owned>(file: cli.File, parse: fn([u8]) -> T fails Invalid) -> T {
  source = io.read(file.path()) catch e { fail Failure.bad_input("{e}") }
  parse(source) catch e { fail Failure.bad_input("{file.path()}: {e.message}") }
}

fn run(options: Options) {
  // What's printed is what was judged, in reading order.
  claim before explain.lines(printed, _, _) {
    any shelter.judge(_, _) returned judged {
      printed.is_reordering_of(judged) and printed.is_in_reading_order()
    }
  }

  claim before json.encode<Report>(printed) {
    any shelter.judge(_, _) returned judged {
      printed.is_reordering_of(judged) and printed.is_in_reading_order()
    }
  }

  rules = load(options.rules, source => rulebook.parse(source))
  var built: Plan = load(options.building, source => plan.parse(source, rules))
  if options.wind is some(from) { built.site.wind.from = from }
  if options.speed is some(speed) { built.site.wind.speed = speed }

  var report = shelter.judge(built.site, rules.room_types)
  report.sort()
  output = if options.json {
    json.encode(report)
  } else {
    explain.lines(report, built, rules.room_types).join("\n")
  }

  io.with_stdout(add => add("{output}\n")) catch e {
    fail Failure.write_failed("the output is incomplete: {e.text()}")
  }
}

fn report_error(exit_code: u8, message: Str) -> u8 {
  io.report(exit_code, "shelter: {system.unquoted_line(message)}")
}

fn main() -> u8 {
  options = cli.read<Options>("shelter") catch e { return cli.report(e) }
  run(options) catch failure {
    return match failure {
      :bad_input(message) => report_error(2, message)
      :write_failed(message) => report_error(3, message)
    }
  }

  0
}
