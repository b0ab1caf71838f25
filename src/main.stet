// screen-chargebacks --rate N [--per TIME] [--cache-size SIZE] [--deliveries FILE]
//   [--resume REPORT] [--keep NAME]... [FILE]
//
// Screens a batch of chargebacks against the acquirer's records, and prints a decision for each.
// ACQUIRER_URL says where the acquirer's server is, and ACQUIRER_TOKEN is its token, if it needs
// one.
import cli
import error
import io
import settings
import system
import time { Date }
import web
import ./acquirer { Acquirer }
import ./batch
import ./deliveries { Deliveries }
import ./earlier_report { EarlierReport }
import ./kept_columns { Column }
import ./lookup_cache { LookupCache }
import ./pacing
import ./report
import ./screener { Screener }
import ./spreadsheet
import ./verdicts { Chargeback }

// Rejects chargebacks that were filed too late. Set ACQUIRER_URL to the acquirer's server, and
// ACQUIRER_TOKEN to its token if it needs one.
data Options {
  file: cli.FileOrDash?,  // the batch, as CSV (default: standard input)
  rate: acquirer.RequestCount,  // the acquirer's stated rate: N requests in each period
  per: acquirer.Period = 1s,  // the length of that period, such as 1s or 1m
  cache_size: Text = "16M",  // the memory limit for rules and records that are kept for reuse
  deliveries: cli.File?,  // CSV of delivery dates, for transactions that the acquirer has none for
  resume: cli.File?,  // an earlier run's report, whose decisions are carried over
  keep: List<Text>,  // a column of the batch to copy into the report
}

Options is cli.Cli {
  file as "FILE",
  deliveries as "--deliveries FILE",
  resume as "--resume REPORT",
  keep as "--keep NAME"
}

// The ways that a run can fail. Each one holds the message for the user.
type Failure = lookups_failed(Text) | not_started(Text) | stopped(Text)

fn connect(rate: acquirer.Rate) -> Acquirer {
  url = settings.url("ACQUIRER_URL") else fail error.other("ACQUIRER_URL isn't set")
  auth = if settings.has("ACQUIRER_TOKEN") {
    some(web.bearer_from_env("ACQUIRER_TOKEN", url))
  } else {
    none
  }

  acquirer.at(url, rate, auth)
}

fn today_in_utc() -> Date { time.date(Clock.now()) }

fn parse_size(text: Str) -> Size? { Size.of(try settings.SizeBase.binary.parse_size(text)) }

// cli keeps only an option's last value, and its `reject_repeats` would refuse a second --rate too.
// It has accepted these arguments, so none before a `--` that looks like an option is a value.
fn check_given_once(name: Str) {
  arguments = Env.args()
  end = arguments.find_where(argument => argument == "--") else arguments.size
  if arguments[..end].count(argument => argument.cut('=').0 == name) > 1 {
    fail Failure.not_started("{name} can't be given more than once")
  }
}

fn read_batch(file: cli.FileOrDash?, keep: [Text]) -> (List<Chargeback>, List<Column>) {
  // All of the input is parsed.
  claim before batch.parse(text) {
    any io.Reader.read_all returned input { text.bytes == input }
  }

  path = if file is some(named) { named.path() } else { none }
  bytes = io.reader_or_stdin(path).read_all() catch e { fail Failure.not_started("{e}") }
  text = bytes.utf8() else fail Failure.not_started("the batch isn't UTF-8")
  chargebacks = batch.parse(text) catch e { fail Failure.not_started("the batch is invalid: {e}") }
  kept = kept_columns.read(text, keep) catch e { fail Failure.not_started("{e}") }
  (chargebacks, kept)
}

fn read_deliveries(file: cli.File?, today: Date) -> Deliveries {
  named = file else return Deliveries()
  bytes = io.read(named.path()) catch e { fail Failure.not_started("--deliveries: {e}") }
  deliveries.parse(spreadsheet.text_of(bytes), today) catch e {
    fail Failure.not_started("the --deliveries file is invalid: {e}")
  }
}

fn read_earlier_report(file: cli.File?) -> EarlierReport {
  named = file else return EarlierReport.empty()
  bytes = io.read(named.path()) catch e { fail Failure.not_started("--resume: {e}") }
  earlier_report.parse(bytes) catch e {
    fail Failure.not_started("the --resume file is invalid: {e}")
  }
}

fn print(text: Str) {
  io.write_stdout(text) catch e { fail Failure.stopped("the report is incomplete: {e}") }
}

// A large batch takes a while at the acquirer's rate, so each row is printed once it's decided.
// Returns how many chargebacks were held because a lookup failed, or was given up on.
fn screen_and_print(edit screening: Screener, chargebacks: [Chargeback], kept: [Column]) -> Int {
  // **In order.** The nth row is for the nth chargeback, and has the verdict that it was given.
  claim before report.row(listed, verdict, _) {
    chargebacks.get(report.row.calls.size) == listed
      and last Screener.screen(_, screened) returned given
      and screened == listed
      and given == verdict
  }

  // **Its own cells.** The nth row has the nth cell of each kept column, under that column's name.
  claim before report.header(names) { names == kept.map(column => column.name) }
  claim before report.row(_, _, cells) {
    cells.size == kept.size
      and every i, column in kept { column.cells.get(report.row.calls.size) == cells[i] }
  }

  // What's printed is the header, and then each row once.
  claim before io.write_stdout(text) {
    io.write_stdout.calls.size == report.row.calls.size
      and if report.row called {
        last report.row returned row and text == row.bytes
      } else {
        last report.header returned header and text == header.bytes
      }
  }

  // **None left out.**
  claim if succeeds {
    io.write_stdout.calls.size == 1 + chargebacks.size and io.write_stdout never failed
  }

  claim if succeeds {
    (result > 0) == Screener.screen returned :held(:lookup_failed(_) | :not_looked_up)
  }

  // A report that's cut short can't pass for a whole one with failed lookups.
  claim succeeds or fails :stopped(_)
  claim if acquirer.was_token_refused() { fails }

  print(report.header(kept.map(column => column.name)))
  var unanswered = 0
  for index, chargeback in chargebacks {
    verdict = screening.screen(chargeback) catch _ {
      fail Failure.stopped("the report is incomplete: the acquirer needs a valid ACQUIRER_TOKEN")
    }

    if verdict is :held(:lookup_failed(_) | :not_looked_up) { unanswered += 1 }
    print(report.row(chargeback, verdict, kept.map(column => column.cells[index])))
  }

  unanswered
}

spec fn is_stated_rate(rate: acquirer.Rate, options: Options) -> Bool {
  rate.requests == options.rate and rate.period == options.per
}

fn run(options: Options) {
  // **The memory limit.** There's one cache, and its limit is the size that the analyst gave.
  claim LookupCache.new.calls.size <= 1
  claim before Screener.screen(screening, _) {
    settings.SizeBase.binary.parse_size(options.cache_size) == screening.cache_limit()
  }

  // **The rate.** It's the one that the analyst gave, and it's left clear for the next run.
  claim before acquirer.at(_, rate, _) { is_stated_rate(rate, options) }
  claim before pacing.RecentRequests.new(rate) { is_stated_rate(rate, options) }
  claim never uses network except [Screener.screen]
  claim after screen_and_print(_, _, _) returned _ { pacing.settle called }
  claim after screen_and_print(_, _, _) failed _ { pacing.settle called }

  // **No decision on a date that hasn't come.** The date is read once, before the batch is. Nothing
  // that's dated later than the day after it is listed as accepted or rejected.
  claim today_in_utc.calls.size <= 1
  claim before read_batch(_, _) { today_in_utc called }
  claim before Screener.screen(screening, _) { today_in_utc returned screening.today }
  claim before screen_and_print(_, _, _) { Screener.new returned _ }
  claim before report.row(listed, verdict, _) {
    // Until there's a screener, rows are only made to check an earlier report's.
    if Screener.new returned _ and verdict is not :held(_) {
      any today_in_utc returned today { time.days_between(today, listed.filing_date) <= 1 }
    }
  }

  // **The second pass.** What's supplied or carried over was read from the analyst's files, and is
  // nothing without them.
  claim before Screener.screen(screening, _) {
    if options.deliveries is none {
      screening.supplied.is_empty()
    } else {
      any deliveries.parse(_, _) returned supplied { identical(supplied, screening.supplied) }
    }
  }

  claim before Screener.screen(screening, chargeback) {
    if options.resume is none {
      screening.earlier.verdict_on(chargeback) is none and screening.earlier.has_no_timeouts()
    } else {
      any earlier_report.parse(_) returned earlier { identical(earlier, screening.earlier) }
    }
  }

  // There's one report, and it's on the whole batch.
  claim screen_and_print.calls.size <= 1
  claim never uses Stdout except [screen_and_print]
  claim before screen_and_print(_, chargebacks, _) {
    any batch.parse(_) returned parsed { parsed == chargebacks }
  }

  // **Kept columns.** They're the ones that the analyst named, from the same text as the
  // chargebacks. Nothing is set up for the acquirer until their names have been accepted.
  claim before screen_and_print(_, _, kept) {
    any kept_columns.read(text, names) returned columns {
      batch.parse(text) returned _ and names == options.keep and columns == kept
    }
  }

  claim before screen_and_print(_, _, _) { kept_columns.check_names(options.keep) returned _ }
  claim before connect(_) {
    kept_columns.check_names(options.keep) returned _ and kept_columns.read returned _
  }

  today = today_in_utc()
  check_given_once("--deliveries")
  check_given_once("--resume")
  cache_bytes = parse_size(options.cache_size)
    else fail Failure.not_started("--cache-size must be a size, such as 512K or 16M")
  kept_columns.check_names(options.keep) catch e { fail Failure.not_started("{e}") }
  (chargebacks, kept) = read_batch(options.file, options.keep)
  supplied = read_deliveries(options.deliveries, today)
  earlier = read_earlier_report(options.resume)
  rate = acquirer.Rate { requests: options.rate, period: options.per }
  server = connect(rate) catch e { fail Failure.not_started("{e}") }
  var screening = Screener.new(server, chargebacks, cache_bytes, today, supplied, earlier)
  with pacing.Recent = pacing.RecentRequests.new(rate), web.Http = pacing.PacedHttp {} {
    unanswered = screen_and_print(edit screening, chargebacks, kept) catch failure {
      pacing.settle()
      fail failure
    }

    pacing.settle()
    if unanswered > 0 {
      fail Failure.lookups_failed("{unanswered} of {chargebacks.size} held because a lookup failed")
    }
  }
}

fn main() -> u8 {
  // **The exit code.** Apart from --help, 0 and 1 mean a whole report, and 0 that no lookup failed.
  claim if result == 0 { screen_and_print returned 0 or cli.report called }
  claim if result == 1 {
    any screen_and_print returned unanswered { unanswered > 0 } or cli.report called
  }

  // **A refused token.** It ends the run with 3, whatever else has happened.
  claim if acquirer.was_token_refused() { result == 3 }

  options = cli.read<Options>("screen-chargebacks") catch e { return cli.report(e) }
  run(options) catch failure {
    (exit_code, message): (u8, Text) = match take failure {
      :lookups_failed(text) => (1, text)
      :not_started(text) => (2, text)
      :stopped(text) => (3, text)
    }

    return io.report(exit_code, "screen-chargebacks: {system.unquoted_line(message)}")
  }

  0
}
