// What the input files have in common: an entry on each line, comments and dates.
import time { Date }

pub data Line { number: Int, text: Str }

// Why a file can't be used. There's no line number if the fault is that a line is missing.
pub data BadInput { line: Int?, message: Text }

// `#12 | …` may be meant as a deal, so a comment needs a space after its `#`.
fn is_comment(entry: Str) -> Bool { entry == "#" or entry.starts_with("# ") }

// Besides LF, an editor may start a new line at any of these.
pub fn has_line_break(entry: Str) -> Bool {
  entry.has('\r')
    or entry.has('\u{b}')
    or entry.has('\u{c}')
    or entry.contains("\u{85}")
    or entry.contains("\u{2028}")
    or entry.contains("\u{2029}")
}

// A blank line, or a comment that no editor would show as several lines.
pub spec fn is_ignorable(line: [u8]) -> Bool {
  entry = line.trim()
  entry.size == 0
    or entry == "#"
    or (entry.starts_with("# ")
      and not (entry.has('\r') or entry.has('\u{b}') or entry.has('\u{c}'))
      and not (entry.contains("\u{85}")
        or entry.contains("\u{2028}")
        or entry.contains("\u{2029}")))
}

pub spec fn is_line_of(line: Line, written: [Str]) -> Bool {
  1 <= line.number <= written.size
    and line.text == written[line.number - 1].trim()
    and not is_ignorable(written[line.number - 1])
}

// Leaves out blank lines and comments. It refuses a comment that may have entries hidden in it.
pub fn entries(text: Str) -> List<Line> {
  // Every other line is returned, and nothing else is.
  claim if succeeds {
    every index, written in text.lines() {
      is_ignorable(written) or any line in result { line.number == index + 1 }
    }
  }

  claim if succeeds {
    every line in result { is_line_of(line, text.lines()) }
  }

  var found = List<Line>()
  for index, written in text.lines() {
    line = Line { number: index + 1, text: written.trim() }
    if is_comment(line.text) {
      if has_line_break(line.text) {
        fail line.error("the comment has a line break in it. End each line with LF or CR LF")
      }
    } else if not line.text.is_empty() {
      found.push(line)
    }
  }

  found
}

pub fn Line.error(self, message: Str) -> BadInput { BadInput { line: @number, message } }

pub fn Line.date(self, text: Str) -> Date {
  Date.parse(text) else fail @error("\"{text}\" isn't a date such as 2027-03-01")
}
