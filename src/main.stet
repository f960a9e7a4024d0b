// rights COMMAND FOLDER
import cli
import io
import printf
import system
import time { Date }
import zone
import ./books { NearTitles }
import ./clash_list
import ./history { History }
import ./market { Market }
import ./offer_check
import ./office
import ./recording { Refusal }
import ./regions { RegionList }
import ./reports
import ./rights { known_rights, listed_rights }
import ./rights_list
import ./rules
import ./successors

// Reads the publishing deals in FOLDER, with the regions that were in force when each was signed.
data Options { command: Command }

type Command =
  | available(folder: cli.File, Available)  // list the rights that are still for sale
  | clashes(folder: cli.File)               // list exclusive deals that sell the same right
  | check(folder: cli.File)                 // say what stands in the way of each offer
  | expand(folder: cli.File)                // print each deal with its regions spelled out
  | compare(folder: cli.File)               // check each deal against the old Python reader
  | record(folder: cli.File, Record)        // add the edits in today's region list to the history

data Available {
  title: Text?,  // list just this book
  on: Date?,     // treat deals that end before this date as over (default: today)
}

data Record {
  since: Date?,  // the first signing date that the edits apply to (default: today)
}

Options is cli.Cli { command as "COMMAND" }
Available is cli.Cli { title as "--title TITLE", on as "--on DATE" }
Record is cli.Cli { since as "--from DATE" }

data UnknownTitle { title: Text }

UnknownTitle is Shown {
  fn text(self) -> Text { "no deal has the title \"{books.printable_title(@title)}\"" }
}

data UnrecordedEdits { names: List<Text> }

UnrecordedEdits is Shown {
  fn text(self) -> Text {
    "run `rights record` first, since offers would miss the edits to {@names.join(", ")}"
  }
}

data Outcome { lines: List<Text>, exit_code: u8 = 0 }

fn local_date() -> Date { zone.local(system.time_zone()).to_local(Clock.now()).date }

fn available(folder: Path, options: Available) -> Outcome {
  // The listings are worked out from all that was read, for the day and title that were asked for.
  claim before rights_list.listings(all_deals, all_titles, today_list, from, title) {
    (last office.read_deals(file: :deals) returned found and identical(found, all_deals))
      and (last office.read_titles returned named and named == all_titles)
      and (last office.read_regions returned list and identical(list, today_list))
      and from == (options.on else from)
      and title == options.title
  }

  // Every listing follows the heading, and nothing else does.
  claim if succeeds {
    last rights_list.listings returned found
      and last reports.heading returned top
      and result.lines == top + found.flat_map(listing => reports.listing_lines(listing))
  }

  day = options.on else local_date()
  today = office.read_regions(folder)
  history = office.read_history(folder)
  on_file = office.read_deals(folder, :deals, history, today)
  titles = office.read_titles(folder)
  listings = rights_list.listings(on_file, titles, today, day, options.title)

  // A mistyped title has no deals, so all of its rights would look unsold.
  if options.title is some(title) and listings.is_empty() { fail UnknownTitle { title } }

  later = recording.not_yet_in_force(history, today, day)
  heading = reports.heading(day, recording.unrecorded(history, today), later)
  Outcome { lines: heading + listings.flat_map(listing => reports.listing_lines(listing)) }
}

fn list_clashes(folder: Path) -> Outcome {
  // The clashes are sought among all the deals that were read, and all the known codes.
  claim before clash_list.double_sales(all_deals, codes) {
    (last office.read_deals(file: :deals) returned found and identical(found, all_deals))
      and (last known_rights returned rights and rights == codes)
  }

  // Each clash has a line, only the notes follow, and the exit code is 0 only if there's no clash.
  claim if succeeds {
    last clash_list.double_sales returned found
      and last reports.clash_notes returned last_lines
      and if found.is_empty() {
        result.exit_code == 0 and result.lines == ["No clashes."] + last_lines
      } else {
        result.exit_code == 1
          and result.lines.size == found.size + last_lines.size
          and result.lines[found.size..] == last_lines
          and every at, sale in found { result.lines[at] == reports.clash_line(sale) }
      }
  }

  history = office.read_history(folder)
  today = office.read_regions(folder)
  on_file = office.read_deals(folder, :deals, history, today)
  sales = clash_list.double_sales(on_file, known_rights(history, today))
  doubts = successors.doubts(on_file, listed_rights(today))
  notes = reports.clash_notes(recording.unrecorded(history, today), doubts)
  exit_code: u8 = if sales.is_empty() { 0 } else { 1 }
  Outcome { lines: reports.clash_lines(sales) + notes, exit_code }
}

fn check(folder: Path) -> Outcome {
  // All the offers are set against all the deals, over all the known codes and today's list.
  claim before offer_check.assess_all(all_offers, all_deals, all_titles, codes, for_sale) {
    (last office.read_deals(file: :offers) returned wanted and identical(wanted, all_offers))
      and (last office.read_deals(file: :deals) returned found and identical(found, all_deals))
      and (last office.read_titles returned named and named == all_titles)
      and (last known_rights returned rights and rights == codes)
      and (last office.read_regions returned list and identical(list, for_sale.today))
  }

  // The exit code is 0 just when every offer is clear.
  claim if succeeds {
    last offer_check.assess_all returned found
      and result.exit_code
        == if every each_one in found { each_one.verdict == :clear } { 0 } else { 1 }
  }

  history = office.read_history(folder)
  today = office.read_regions(folder)

  // This comes first, or an offer that names a new region would look like a typo.
  edits = recording.unrecorded(history, today)
  if not edits.is_empty() {
    fail UnrecordedEdits { names: edits.map(region => region.name) }
  }

  on_file = office.read_deals(folder, :deals, history, today)
  offers = office.read_deals(folder, :offers, history, today)
  titles = office.read_titles(folder)
  known = known_rights(history, today)
  market = Market(today)
  assessments = offer_check.assess_all(offers, on_file, titles, known, market)
  exit_code: u8 = if assessments.all(assessment => assessment.verdict == :clear) { 0 } else { 1 }
  lines = reports.offer_lines(assessments, on_file, market, known)
  Outcome { lines, exit_code }
}

fn expand(folder: Path) -> Outcome {
  expansions = office.read_expansions(folder, office.read_history(folder))
  Outcome { lines: expansions.map(deal => reports.expanded(deal)) }
}

fn compare(folder: Path) -> Outcome {
  findings = office.compare_readers(folder)
  exit_code: u8 = if findings.any(finding => finding.is_disagreement()) { 1 } else { 0 }
  Outcome { lines: reports.comparison(findings), exit_code }
}

fn record(folder: Path, options: Record) -> Outcome {
  Outcome { lines: reports.recorded(office.record(folder, options.since else local_date())) }
}

// Whether these are the history and today's list that were last read from their files.
spec fn are_from_the_files(history: History, today: RegionList) -> Bool {
  (last office.read_history returned saved and identical(saved, history))
    and (last office.read_regions returned list and identical(list, today))
}

fn run(command: Command) -> Outcome {
  claim if succeeds and command is :available(_, _) {
    last available returned found and result == found
  }

  claim if succeeds and command is :clashes(_) {
    last list_clashes returned found and result == found
  }

  claim if succeeds and command is :check(_) { last check returned found and result == found }

  // Deals, offers and the known codes are all worked out from the office's own definitions.
  claim before office.read_deals(_, _, history, today) { are_from_the_files(history, today) }
  claim before known_rights(history, today) { are_from_the_files(history, today) }

  // `read_expansions` is given the history, and never anything that's made from today's list.
  claim before office.read_expansions(_, used) {
    last office.read_history returned saved and identical(saved, used)
  }

  // Only `record` changes a file.
  claim never uses files except [files.read, io.update]
  claim if command is not :record(_, _) { io.update never called }

  match command {
    :available(folder, options) => available(folder.path(), options)
    :clashes(folder) => list_clashes(folder.path())
    :check(folder) => check(folder.path())
    :expand(folder) => expand(folder.path())
    :compare(folder) => compare(folder.path())
    :record(folder, options) => record(folder.path(), options)
  }
}

fn complain(exit_code: u8, message: Str) -> u8 {
  io.report(exit_code, "rights: {system.unquoted_line(message)}")
}

fn printable(line: Str) -> Text { "{printf.replace_control_chars(line)}\n" }

// Prints several lines, each whole. `complain` would escape the breaks, and stop at 1,000 bytes.
fn refuse(lines: [Text]) -> u8 {
  io.print_error("rights: {lines.map(line => printf.replace_control_chars(line)).join("\n")}")
  2
}

fn print_lines(lines: [Text]) fails io.Error {
  claim if succeeds {
    io.printed() == lines.flat_map(line => printable(line).bytes)
  }

  io.with_stdout(print => for line in lines { print(printable(line)) })
}

fn main() -> u8 {
  // The lines that are printed are the command's own, so a command that fails prints none.
  claim before print_lines(lines) { last run returned found and found.lines == lines }

  // They're printed whenever it succeeds, and its exit code is kept unless the output is lost.
  claim every run returned found { result == 3 or result == found.exit_code }
  claim after run returned _ { print_lines called }

  options = cli.read<Options>("rights") catch e { return cli.report(e) }
  outcome = run(options.command) catch e {
    return match e {
      NearTitles(near) => refuse(reports.near_titles(near))
      Refusal(refusal) => refuse(reports.not_recorded(refusal))
      else => complain(2, "{e}")
    }
  }

  print_lines(outcome.lines) catch e { return complain(3, "the output is incomplete: {e}") }
  outcome.exit_code
}
