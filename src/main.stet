// The command: reads the options and the ads, and writes what the other modules make of them.
import cli
import csv
import io
import system
import ./ads
import ./checklist
import ./comparison
import ./pay
import ./picture
import ./summary

// Estimates each role's yearly pay from a CSV file of job ads, and draws the roles as ridges.
data Options {
  file: cli.FileOrDash?,                 // has the columns role, employer, min, max and per
  pay_column: Text?,                     // read pay from this column's text, not min and max
  offer: Text?,                          // your own offer, such as 95k or 48/hour
  quartiles: Bool,                       // also show each role's lower and upper quartiles
  out: cli.File?,                        // save to this file in place of printing
  table: Bool,                           // write a table of text in place of the SVG
  list: Bool,                            // write how each ad's --pay text was read instead
  title: Text = "What the job ads pay",  // the heading of the SVG
  hours: pay.Hours = 40,                 // paid hours in a week
  weeks: pay.Weeks = 52,                 // paid weeks in a year
}
  where not list or pay_column is not none, "--list needs --pay",
    not (list and table), "--list can't go with --table",
    not (list and quartiles), "--list can't go with --quartiles"

Options is cli.Cli {
  file as "FILE", pay_column as "--pay COLUMN", offer as "--offer PAY", out as "-o --out FILE"
}

// The ways that a run can fail. Each one holds the message for the user.
type Failure = invalid_ads(Text) | cannot_start(Text) | write_failed(Text)

fn read_listing(bytes: [u8], schedule: pay.Schedule, pay_column: Text?) -> ads.Listing {
  text = bytes.utf8() else fail Failure.invalid_ads("the ads aren't in UTF-8")
  ads.read(text, schedule, pay_column) catch e {
    fail Failure.invalid_ads(match e {
      ads.Invalid(invalid) => "line {invalid.line}: {invalid.problem.message()}"
      csv.ParseError(error) => "{error}"
    })
  }
}

fn name_unread(listing: ads.Listing) {
  for entry in listing.entries {
    :unread(reason) = entry.outcome else continue
    warn("line {entry.line}: \"{entry.text}\" is unread: {reason.message()}")
  }
}

fn read_offer(text: Str, schedule: pay.Schedule) -> pay.Pay {
  yearly = schedule.read_offer(text) catch e { fail Failure.cannot_start("--offer: {e.message()}") }
  offer = yearly
    else fail Failure.cannot_start("--offer must be pay such as 95k or 48/hour, but is \"{text}\"")
  offer
}

// Standard input has no name, and may be a pipe, so `out` is also compared with what was read.
fn refuse_to_overwrite(file: Path?, bytes: [u8], out: Path) {
  has_ads = (file is some(input) and io.is_same_file(input, out) or holds(out, bytes)) catch e {
    fail Failure.write_failed("{e}")
  }

  if has_ads { fail Failure.cannot_start("--out would overwrite the ads") }
}

// Only a regular file is read, since `path` may be a pipe or a terminal.
fn holds(path: Path, bytes: [u8]) -> Bool {
  stat = io.stat(path) else return false
  stat.kind == :file and stat.size == bytes.size and io.read(path) == bytes
}

fn run(options: Options) {
  spec asked = pay.Schedule { hours: options.hours, weeks: options.weeks }

  // The ads and the offer are both converted by the schedule that the command line gives.
  claim before comparison.compare(listing, schedule, _, _) {
    schedule == asked
      and any ads.read(_, used, _) returned read { used == asked and read == listing }
  }

  claim before comparison.compare(_, _, offer, _) {
    if options.offer is some(text) { offer == asked.read_offer(text) } else { offer is none }
  }

  // However the ads came, no file is saved to before it's been checked against them.
  claim before io.save_or_print(path, _) {
    if path is some(target) { refuse_to_overwrite(out: target) returned _ }
  }

  // Nothing is written until the unread ads have been named.
  claim before io.save_or_print(_, _) {
    any name_unread(named) returned _ {
      any ads.read(_, _, _) returned read { read == named }
    }
  }

  schedule = pay.Schedule { hours: options.hours, weeks: options.weeks }
  offer = options.offer.map(text => read_offer(text, schedule))
  (file, out) = (options.file?.path(), options.out?.path())
  bytes = io.reader_or_stdin(file).read_all() catch e { fail Failure.cannot_start("{e}") }
  listing = read_listing(bytes, schedule, options.pay_column)
  name_unread(listing)
  if listing.paid_count() == 0 and not options.list {
    fail Failure.invalid_ads("no ad gives any pay")
  }

  if out is some(target) { refuse_to_overwrite(file, bytes, target) }

  output = if options.list {
    checklist.as_table(listing)
  } else {
    compared = comparison.compare(listing, schedule, offer, options.quartiles)
    if options.table { summary.as_table(compared) } else { picture.as_svg(compared, options.title) }
  }

  io.save_or_print(out, add => add(output)) catch e { fail Failure.write_failed("{e}") }
}

fn warn(message: Str) { Log.line("ridgelines: {system.unquoted_line(message)}") }

fn report_error(exit_code: u8, message: Str) -> u8 {
  warn(message)
  exit_code
}

fn main() -> u8 {
  options = cli.read<Options>("ridgelines") catch e { return cli.report(e) }
  run(options) catch failure {
    return match failure {
      :invalid_ads(message) => report_error(1, message)
      :cannot_start(message) => report_error(2, message)
      :write_failed(message) => report_error(3, message)
    }
  }

  0
}
