// rainfall PLOTS --definitions FILE --out FOLDER [--through DATE] [--warn DAYS]
//
// Tells a farm lender which plots certainly had a dry spell, and which remain uncertain.
// SATELLITE_URL and GAUGE_URL say where the readings come from.
import cli
import error
import io
import settings
import system
import time { Date }
import web
import ./definitions { Definitions }
import ./fetched { Fetched }
import ./gauge_service
import ./inputs { Invalid }
import ./plots { Plot }
import ./report { Report, WarnDays, Warnings }
import ./satellite_service
import ./services
import ./sheets

// Lists the plots that had a dry spell, those that didn't, and those that are uncertain.
// SATELLITE_URL and GAUGE_URL say where the readings come from.
data Options {
  plots: cli.File,        // the plots, as CSV
  definitions: cli.File,  // the lender's definitions, as JSON
  out: cli.File,          // a new folder, for the list and the daily evidence
  through: Date?,         // the last day to count (default: yesterday in Kenya)
  warn: WarnDays?,        // also warn of dry spells in the days after that
}

Options is cli.Cli {
  plots as "PLOTS", out as "--out FOLDER", through as "--through DATE", warn as "--warn DAYS"
}

table Exit    | code: u8 {
  not_fetched | 1
  bad_input   | 2
  not_written | 3
}

data Failure { exit: Exit, messages: List<Text> }

fn bad_input(message: Str) -> Failure { Failure { exit: :bad_input, messages: [message] } }

fn bad_file(name: Str, invalid: Invalid) -> Failure {
  messages = invalid.problems.map(problem => "in the {name}, {problem}")
  Failure { exit: :bad_input, messages }
}

const kenya_ahead_of_utc: Duration = 3h

// A day that isn't over could look dry and then turn wet.
fn last_day(asked: Date?, now: Moment) -> Date {
  claim if succeeds and asked is some(date) { result == date }

  yesterday = time.date(now + kenya_ahead_of_utc - 24h)
  day = asked else yesterday
  if day > yesterday {
    fail bad_input("--through can't be after yesterday, {yesterday}")
  }

  day
}

fn read_text(file: cli.File) -> Text {
  io.read_text(file.path()) catch e { fail bad_input("{e}") }
}

fn read_definitions(file: cli.File) -> Definitions {
  text = read_text(file)
  definitions.parse(text) catch e { fail bad_file("definitions", e) }
}

fn read_plots(file: cli.File, rules: Definitions) -> List<Plot> {
  text = read_text(file)
  plots.parse(text, rules) catch e { fail bad_file("plots", e) }
}

// There's a client for the gauges only if the definitions permit some.
data Clients { satellite: web.Client, gauges: web.Client? }

fn connect(rules: Definitions) -> Clients {
  satellite_url = settings.url("SATELLITE_URL") else fail error.other("SATELLITE_URL isn't set")
  var clients = Clients { satellite: services.client(satellite_url), gauges: none }
  if rules.gauges is not none {
    gauge_url = settings.url("GAUGE_URL") else fail error.other("GAUGE_URL isn't set")
    clients.gauges = services.client(gauge_url)
  }

  clients
}

fn Clients.fetch(self, all: [Plot], rules: Definitions, through: Date) -> Fetched {
  var fetched = Fetched { squares: satellite_service.fetch(@satellite, all, through) }
  if @gauges is some(api) {
    fetched.gauges = gauge_service.fetch(api, all, rules.gauges, fetched, through)
  }

  fetched
}

// Saving would refuse it too, but only after all the fetching.
fn check_is_new(out: cli.File) {
  exists = io.exists(out.path()) catch e { fail bad_input("{e}") }
  if exists {
    fail bad_input("--out has to be a new folder, so that no report is overwritten")
  }
}

fn publish(found: Report, warned: Warnings?, out: cli.File) {
  sheets.save(found, warned, out.path()) catch e {
    fail Failure { exit: :not_written, messages: ["can't save the report: {e.operator_message()}"] }
  }

  io.write_stdout(found.summary(warned)) catch e {
    fail Failure { exit: :not_written, messages: ["the report is saved, but wasn't printed: {e}"] }
  }
}

fn run(options: Options) {
  // The report that's published has exactly the plots that were read.
  claim before publish(found, _, _) {
    last plots.parse returned all and is_permutation(found.entries.map(entry => entry.plot), all)
  }

  // It has warnings just when they're asked for, and they're its own.
  claim before publish(found, warned, _) {
    if options.warn is some(days) { warned == some(found.warnings(days)) } else { warned is none }
  }

  // It's made with the lender's gauges, and stops at --through.
  claim before Report.new(_, _, permitted, until) {
    last definitions.parse returned given
      and identical(permitted, given.gauges)
      and (options.through is none or options.through == some(until))
  }

  through = last_day(options.through, Clock.now())
  rules = read_definitions(options.definitions)
  all = read_plots(options.plots, rules)
  clients = connect(rules) catch e { fail bad_input("{e}") }
  check_is_new(options.out)

  fetched = clients.fetch(all, rules, through)
  found = Report(all, fetched, rules.gauges, through)
  publish(found, options.warn.map(days => found.warnings(days)), options.out)

  cut_off = found.count_not_fetched()
  if cut_off > 0 {
    message =
      "readings for {cut_off.with_noun("plot", "plots")} couldn't be fetched, so run it again"
    fail Failure { exit: :not_fetched, messages: [message] }
  }
}

// std/cli wouldn't give the range for a number that's too large for an Int.
fn reworded(take e: cli.Error) -> cli.Error {
  if e.reason is not :invalid | :bad_number or "{e.name}" != "--warn" { return e }
  cli.invalid("rainfall", "--warn must be a whole number from 1 to 30")
}

pub fn main() -> u8 {
  options = cli.read<Options>("rainfall") catch e { return cli.report(reworded(e)) }
  run(options) catch failure {
    for message in failure.messages { Log.line("rainfall: {system.unquoted_line(message)}") }
    return failure.exit.code
  }

  0
}
