// rights COMMAND FOLDER
import cli
import io
import printf
import system
import ./office
import ./reports

// Reads the publishing deals in FOLDER, with the regions that were in force when each was signed.
data Options { command: Command }

type Command =
  | expand(folder: cli.File)   // print each deal with its regions spelled out
  | compare(folder: cli.File)  // check each deal against the old Python reader

Options is cli.Cli { command as "COMMAND" }

data Outcome { lines: List<Text>, exit_code: u8 = 0 }

fn expand(folder: Path) -> Outcome {
  deals = office.read_deals(folder, office.read_history(folder))
  Outcome { lines: deals.map(deal => reports.expanded(deal)) }
}

fn compare(folder: Path) -> Outcome {
  findings = office.compare_readers(folder)
  exit_code: u8 = if findings.any(finding => finding.is_disagreement()) { 1 } else { 0 }
  Outcome { lines: reports.comparison(findings), exit_code }
}

fn run(command: Command) -> Outcome {
  match command {
    :expand(folder) => expand(folder.path())
    :compare(folder) => compare(folder.path())
  }
}

fn complain(exit_code: u8, message: Str) -> u8 {
  io.report(exit_code, "rights: {system.unquoted_line(message)}")
}

fn main() -> u8 {
  options = cli.read<Options>("rights") catch e { return cli.report(e) }
  outcome = run(options.command) catch e { return complain(2, "{e}") }
  io.with_stdout(print => {
    for line in outcome.lines { print("{printf.replace_control_chars(line)}\n") }
  }) catch e {
    return complain(3, "the output is incomplete: {e}")
  }

  outcome.exit_code
}
