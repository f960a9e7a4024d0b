// The tests in this folder run the real main on a simulated machine, where today is 2027-03-01.
import server/scenarios { CommandResult, run_command, write_file }
import /src/main
import /src/samples { deals_text, history_text, regions_text }

// The files that are in the folder "office" when a test starts.
pub data Office {
  regions: Text = regions_text,
  history: Text = history_text,
  deals: Text = deals_text,
  books: List<u8>? = none,
  has_history: Bool = true,
}

// An office with more codes than the usual one, and five deals for one book.
pub const at_the_fair = Office {
  regions: """
    languages ALL = de en es fr it ja
    countries WORLD = AT AU CH DE FR GB HR IE JP US
    countries DACH = AT CH DE
    countries EU = AT DE FR HR IE
    editions ALL = hardback paperback ebook audio
    editions PRINT = hardback paperback
    """,
  history: """
    2000-01-01 languages ALL = de en es fr it ja
    2000-01-01 countries WORLD = AT AU CH DE FR GB HR IE JP US
    2000-01-01 countries DACH = AT CH DE
    2000-01-01 countries EU = AT DE FR GB IE
    2000-01-01 editions ALL = hardback paperback ebook audio
    2000-01-01 editions PRINT = hardback paperback
    2020-02-01 countries EU = AT DE FR HR IE
    """,
  deals: """
    S1 | The Salt Road | Ashgrove | 2012-03-01 | 2012-06-01..2032-05-31 | exclusive | en | EU | PRINT
    S2 | The Salt Road | Birkenhaus | 2018-10-12 | 2019-01-01..2028-12-31 | exclusive | de | WORLD | ALL
    S3 | The Salt Road | Cedar | 2021-04-20 | 2021-09-01.. | exclusive | en | GB, US | hardback
    S4 | The Salt Road | Duna | 2026-10-20 | 2030-01-01..2036-02-28 | exclusive | es | WORLD | ALL
    S5 | The Salt Road | Earshot | 2025-02-03 | 2025-03-01..2030-02-28 | non-exclusive | en | WORLD | audio
    """,
}

// HR joins the EU on the day that GB leaves it. D2 was signed on that day, and D3 the day before.
pub const around_an_edit = Office {
  history: history_text.replace("2013-07-01 countries EU = AT DE FR GB HR IE\n", ""),
  deals: """
    D1 | Salt | Ash | 2012-03-01 | 2012-06-01..2030-05-31 | exclusive | en | WORLD ex (EU ex (IE), US) | PRINT
    D2 | Salt | Birk | 2020-02-01 | 2020-02-01.. | exclusive | de | EU ex (DACH) | ALL
    D3 | Tides | Cedar | 2020-01-31 | 2020-02-01.. | non-exclusive | ALL ex (fr) | DACH ex (EU, CH) | ebook
    """,
}

pub fn in_office(office: Office = Office {}, scene: fn()) {
  var files: List<(Str, [u8])> = [
    ("office/regions.txt", office.regions),
    ("office/deals.txt", office.deals),
  ]
  if office.has_history { files.push(("office/history.txt", office.history)) }
  if office.books is some(books) { files.push(("office/books.txt", books)) }
  scenarios.run(main.main, autostart: false, files: files, scene)
}

pub fn check(offers: Str) -> CommandResult {
  write_file("office/offers.txt", offers)
  run_command("check office")
}

pub fn report(exit_code: u8, text: Str) -> CommandResult {
  CommandResult { exit_code, stdout: "{text}\n" }
}

// What `available` prints. A line that isn't indented is a title, and gets a blank line before it.
pub fn listing(day: Str, lines: [Text], notes: Str = "") -> CommandResult {
  heading = "Available from {day}, as languages | countries | editions"
  books = lines.map(line => if line.starts_with(" ") { "{line}\n" } else { "\n{line}\n" })
  CommandResult { stdout: "{heading}\n{notes}{books.join("")}" }
}

pub fn refusal(message: Str) -> CommandResult {
  CommandResult { exit_code: 2, stderr: "rights: {message}\n" }
}

pub fn near_titles(sets: [Text]) -> CommandResult {
  refusal("""
    the titles on each line differ only in punctuation or accents, so they may be one book:
      {sets.join("\n  ")}
    Spell them alike or, if they are different books, add a word such as the author's name.
    """)
}

pub const expanded_deals = """
  D1 | Salt | Ash | 2012-03-01 | 2012-06-01..2030-05-31 | exclusive | en | WORLD ex (AT, DE, FR, GB, US) | hardback, paperback
  D2 | Salt | Birke | 2021-05-01 | 2021-05-01.. | exclusive | de | AT, CH, DE | ALL
  D3 | Tides | Cedar | 2015-01-01 | 2015-01-01..2024-12-31 | non-exclusive | ALL ex (fr) | AT, DE, FR, GB, HR, IE | ebook

  """

pub fn add_ch_to_eu() {
  write_file("office/regions.txt", regions_text.replace("EU = AT", "EU = CH AT"))
}

pub fn later_definition(region: Str, since: Str) -> Text {
  "note: the last definition of {region} applies only from {since}."
    + " Spell it out in a deal signed earlier"
}

// Two exclusive deals that are alike but for their editions.
pub fn write_rival_deals(ours: Str, theirs: Str) {
  alike = "Salt | B | 2021-01-01 | 2021-01-01.. | exclusive | en | GB"
  write_file("office/deals.txt", "D1 | {alike} | {ours}\nD2 | {alike} | {theirs}")
}

pub const unrecorded_editions =
  "note: no deal follows the edits to ALL until you run `rights record`\n"

pub fn clash_over(edition: Str, notes: Str = "") -> CommandResult {
  stdout = "Salt: D1 (B) and D2 (B) both hold en | GB | {edition} on 2021-01-01\n{notes}"
  CommandResult { exit_code: 1, stdout }
}

pub fn would_change(id: Str, signed: Str, since: Str, lines: [Text]) -> CommandResult {
  refusal("""
    that would change {id}, which was signed on {signed}.
    If it was signed under the old regions, give a later --from, which leaves it with the old ones.
    If it was signed under the new ones, add these lines to history.txt by hand, which applies them to every deal signed from {since}:
    {lines.join("\n")}
    """)
}
