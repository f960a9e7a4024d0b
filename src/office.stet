// The folder that holds an office's files. No other module touches them.
import io
import time { Date }
import ./books { TitleLine }
import ./comparison { Finding }
import ./deals { Deal }
import ./entries { Expansion, expand_all, parse_entries }
import ./history { History }
import ./lines { BadInput }
import ./new_books
import ./recording { Update }
import ./regions { RegionList }

pub data BadFile { name: Text, problem: BadInput }

BadFile is Shown {
  fn text(self) -> Text {
    place = if @problem.line is some(line) { "{@name}:{line}" } else { @name }
    "{place}: {@problem.message}"
  }
}

// Adds the file's name to a complaint about its contents.
fn in_file<T>(name: Str, parse: fn() -> T fails BadInput) -> T {
  parse() catch problem { fail BadFile { name, problem } }
}

// Reading a link to a missing file fails just as if there were no link.
fn broken_link(name: Str) -> BadFile {
  BadFile { name, problem: BadInput { line: none, message: "it links to a missing file" } }
}

pub fn read_history(folder: Path) -> History {
  text = io.read_text("{folder}/history.txt")
  in_file("history.txt", () => History.parse(text))
}

pub fn read_regions(folder: Path) -> RegionList {
  text = io.read_text("{folder}/regions.txt")
  in_file("regions.txt", () => RegionList.parse(text))
}

pub fn read_expansions(folder: Path, history: History) -> List<Expansion> {
  claim if succeeds {
    last io.read_text returned contents and identical(result, expand_all(contents, history))
  }

  text = io.read_text("{folder}/deals.txt")
  in_file("deals.txt", () => expand_all(text, history))
}

// Offers are read just as deals are.
pub table DealFile | file_name: Str {
  deals            | "deals.txt"
  offers           | "offers.txt"
}

// An interpolated name would count as data, and a link out of the folder would get other advice.
fn DealFile.path(self, folder: Path) -> Path {
  match self {
    :deals => "{folder}/deals.txt"
    :offers => "{folder}/offers.txt"
  }
}

pub fn read_deals(folder: Path, file: DealFile, history: History, today: RegionList) -> List<Deal> {
  claim if succeeds {
    last io.read_text returned contents
      and identical(result, deals.read_all(contents, history, today))
  }

  text = io.read_text(file.path(folder))
  in_file(file.file_name, () => deals.read_all(text, history, today))
}

// An office needn't have a books.txt.
pub fn read_titles(folder: Path) -> List<TitleLine> {
  claim every io.read_text returned contents {
    if succeeds { result == new_books.parse(contents) }
  }

  // It's taken as empty, without being read, only if there's nothing at all by that name.
  claim if succeeds { io.read_text returned _ or io.exists returned false }

  path: Path = "{folder}/books.txt"
  text = io.read_text(path) catch io.Error { reason: :missing, .. } {
    if io.exists(path) { fail broken_link("books.txt") }
    return []
  }

  in_file("books.txt", () => new_books.parse(text))
}

pub fn compare_readers(folder: Path) -> List<Finding> {
  history = read_history(folder)
  today_text = io.read_text("{folder}/regions.txt")
  today = in_file("regions.txt", () => RegionList.parse(today_text))
  text = io.read_text("{folder}/deals.txt")
  comparison.compare(parse_entries(text), history, today, today_text) catch BadInput(problem) {
    fail BadFile { name: "deals.txt", problem }
  }
}

// Brings the history up to date with today's list. It starts one if there's none.
pub fn record(folder: Path, since: Date) -> Update {
  today = read_regions(folder)
  deals_text = io.read_text("{folder}/deals.txt")
  entries = in_file("deals.txt", () => parse_entries(deals_text))
  path: Path = "{folder}/history.txt"
  var saved: Update? = none
  io.update(path, had => {
    if had is none and io.exists(path) { fail broken_link("history.txt") }
    text = (had else []).utf8() else fail io.error(path, :not_utf8)
    update = recording.record(text, today, since, entries) catch BadInput(problem) {
      fail BadFile { name: "history.txt", problem }
    }

    saved = update
    update.history_text.into_bytes()
  })

  saved else panic("an update that succeeds has run its closure")
}
