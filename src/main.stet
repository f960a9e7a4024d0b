// rights COMMAND FOLDER
import cli
import io
import printf
import system
import time { Date }
import zone
import ./clash_list
import ./deals
import ./office
import ./recording
import ./reports
import ./rights_list
import ./rules

// Reads the publishing deals in FOLDER, with the regions that were in force when each was signed.
data Options { command: Command }

type Command =
  | available(folder: cli.File, Available)  // list the rights that are still for sale
  | clashes(folder: cli.File)               // list exclusive deals that sell the same right
  | expand(folder: cli.File)                // print each deal with its regions spelled out
  | compare(folder: cli.File)               // check each deal against the old Python reader
  | record(folder: cli.File, Record)        // add the edits in today's region list to the history

data Available {
  title: Text?,  // list just this book
  on: Date?,     // treat deals that end before this date as over (default: today)
}

data Record {
  since: Date?,  // the first signing date that the edits apply to (default: today)
}

Options is cli.Cli { command as "COMMAND" }
Available is cli.Cli { title as "--title TITLE", on as "--on DATE" }
Record is cli.Cli { since as "--from DATE" }

data UnknownTitle { title: Text }

UnknownTitle is Shown {
  fn text(self) -> Text { "no deal has the title \"{@title}\"" }
}

data Outcome { lines: List<Text>, exit_code: u8 = 0 }

fn local_date() -> Date { zone.local(system.time_zone()).to_local(Clock.now()).date }

fn available(folder: Path, options: Available) -> Outcome {
  today = options.on else local_date()
  regions = office.read_regions(folder)
  history = office.read_history(folder)
  listings = rights_list.listings(office.read_deals(folder, history), regions, today, options.title)

  // A mistyped title has no deals, so all of its rights would look unsold.
  if options.title is some(title) and listings.is_empty() { fail UnknownTitle { title } }

  var lines: List<Text> = ["Available from {today}, as languages | countries | editions"]
  unrecorded = recording.unrecorded(history, regions).map(region => region.name)
  if not unrecorded.is_empty() {
    lines.push(
      "note: no deal follows the edits to {unrecorded.join(", ")} until you run `rights record`"
    )
  }

  Outcome { lines: lines + listings.flat_map(listing => [""] + listing.lines()) }
}

fn list_clashes(folder: Path) -> Outcome {
  history = office.read_history(folder)
  known = deals.known_rights(history, office.read_regions(folder))
  sales = clash_list.double_sales(office.read_deals(folder, history), known)
  if sales.is_empty() {
    Outcome { lines: ["No clashes."] }
  } else {
    Outcome { lines: sales.map(sale => reports.clash_line(sale)), exit_code: 1 }
  }
}

fn expand(folder: Path) -> Outcome {
  all_deals = office.read_deals(folder, office.read_history(folder))
  Outcome { lines: all_deals.map(deal => reports.expanded(deal)) }
}

fn compare(folder: Path) -> Outcome {
  findings = office.compare_readers(folder)
  exit_code: u8 = if findings.any(finding => finding.is_disagreement()) { 1 } else { 0 }
  Outcome { lines: reports.comparison(findings), exit_code }
}

fn record(folder: Path, options: Record) -> Outcome {
  added = office.record(folder, options.since else local_date())
  Outcome { lines: if added.is_empty() { ["The history is up to date."] } else { added } }
}

fn run(command: Command) -> Outcome {
  // Only `record` changes a file.
  claim never uses files except [files.read, io.update]
  claim if command is not :record(_, _) { io.update never called }

  match command {
    :available(folder, options) => available(folder.path(), options)
    :clashes(folder) => list_clashes(folder.path())
    :expand(folder) => expand(folder.path())
    :compare(folder) => compare(folder.path())
    :record(folder, options) => record(folder.path(), options)
  }
}

fn complain(exit_code: u8, message: Str) -> u8 {
  io.report(exit_code, "rights: {system.unquoted_line(message)}")
}

fn main() -> u8 {
  options = cli.read<Options>("rights") catch e { return cli.report(e) }
  outcome = run(options.command) catch e { return complain(2, "{e}") }
  io.with_stdout(print => {
    for line in outcome.lines { print("{printf.replace_control_chars(line)}\n") }
  }) catch e {
    return complain(3, "the output is incomplete: {e}")
  }

  outcome.exit_code
}
