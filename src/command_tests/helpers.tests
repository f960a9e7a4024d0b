// The tests in this folder run the real main on a simulated machine, where today is 2027-03-01.
import server/scenarios { CommandResult, run_command, write_file }
import /src/main
import /src/samples { deals_text, history_text, regions_text }

// The files that are in the folder "office" when a test starts.
pub data Office {
  regions: Text = regions_text,
  history: Text = history_text,
  deals: Text = deals_text,
  books: List<u8>? = none,
}

pub fn in_office(office: Office = Office {}, scene: fn()) {
  var files: List<(Str, [u8])> = [
    ("office/regions.txt", office.regions),
    ("office/history.txt", office.history),
    ("office/deals.txt", office.deals),
  ]
  if office.books is some(books) { files.push(("office/books.txt", books)) }
  scenarios.run(main.main, autostart: false, files: files, scene)
}

pub fn check(offers: Str) -> CommandResult {
  write_file("office/offers.txt", offers)
  run_command("check office")
}

pub fn report(exit_code: u8, text: Str) -> CommandResult {
  CommandResult { exit_code, stdout: "{text}\n" }
}

// What `available` prints. A line that isn't indented is a title, and gets a blank line before it.
pub fn listing(day: Str, lines: [Text], notes: Str = "") -> CommandResult {
  heading = "Available from {day}, as languages | countries | editions"
  books = lines.map(line => if line.starts_with(" ") { "{line}\n" } else { "\n{line}\n" })
  CommandResult { stdout: "{heading}\n{notes}{books.join("")}" }
}

pub fn refusal(message: Str) -> CommandResult {
  CommandResult { exit_code: 2, stderr: "rights: {message}\n" }
}

pub fn near_titles(sets: [Text]) -> CommandResult {
  refusal("""
    the titles on each line differ only in punctuation or accents, so they may be one book:
      {sets.join("\n  ")}
    Spell them alike or, if they are different books, add a word such as the author's name.
    """)
}
