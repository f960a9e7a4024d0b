// What the three input files have in common: an entry on each line, comments and dates.
import time { Date }

pub data Line { number: Int, text: Str }

// Why a file can't be used. There's no line number if the fault is that a line is missing.
pub data BadInput { line: Int?, message: Text }

// `#12 | …` may be meant as a deal, so a comment needs a space after its `#`.
fn is_comment(entry: Str) -> Bool { entry == "#" or entry.starts_with("# ") }

// Leaves out blank lines and comments.
pub fn entries(text: Str) -> List<Line> {
  var found = List<Line>()
  for index, line in text.lines() {
    entry = line.trim()
    if entry.is_empty() or is_comment(entry) { continue }
    found.push(Line { number: index + 1, text: entry })
  }

  found
}

pub fn Line.error(self, message: Str) -> BadInput { BadInput { line: @number, message } }

pub fn Line.date(self, text: Str) -> Date {
  Date.parse(text) else fail @error("\"{text}\" isn't a date such as 2027-03-01")
}
