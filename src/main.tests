// These tests run the real main on a simulated machine, where today is 2027-03-01.
import server/scenarios {
  CommandResult, check_all_or_nothing, check_concurrent, read_file, run_command, write_file,
}
import ./command_tests/helpers { in_office, listing, near_titles, refusal }
import ./samples { deals_text, history_text, regions_text }

const expanded_deals = """
  D1 | Salt | Ash | 2012-03-01 | 2012-06-01..2030-05-31 | exclusive | en | WORLD ex (AT, DE, FR, GB, US) | hardback, paperback
  D2 | Salt | Birke | 2021-05-01 | 2021-05-01.. | exclusive | de | AT, CH, DE | ALL
  D3 | Tides | Cedar | 2015-01-01 | 2015-01-01..2024-12-31 | non-exclusive | ALL ex (fr) | AT, DE, FR, GB, HR, IE | ebook

  """

test "expand spells out each deal, whatever today's list says" with scenarios {
  in_office(() => {
    expect run_command("expand office") == CommandResult { stdout: expanded_deals }
    write_file("office/regions.txt", regions_text.replace("EU = AT DE", "EU = US"))
    expect run_command("expand office") == CommandResult { stdout: expanded_deals }
  })
}

test "a title can't send control codes to the terminal" with scenarios {
  in_office(() => {
    write_file("office/deals.txt", deals_text.replace("Tides", "Ti\u{1b}des"))
    expect run_command("expand office") == CommandResult { stdout: expanded_deals }
  })
}

test "a buyer can't send control codes to the terminal" with scenarios {
  in_office(() => {
    write_file("office/deals.txt", deals_text.replace("Cedar", "Ce\u{1b}\tdar"))
    expect run_command("expand office").stdout.contains("Ce\u{fffd}\u{fffd}dar")
  })
}

test "a title is printed with a space for a tab, and no direction marks" with scenarios {
  alike = "2020-01-01 | 2020-01-01.. | exclusive"
  in_office(() => {
    write_file(
      "office/deals.txt",
      """
        A1 | The Salt Road\u{200e} | Ash | {alike} | en | WORLD | ALL
        A2 | The Salt Road | Birk | {alike} | de | WORLD | ALL
        B1 | Winter\tTides | Ash | {alike} | en | WORLD | ALL
        """,
    )
    write_file("office/books.txt", "\u{202a}The Glass\tOrchard\u{202c}\n")
    expect run_command("available office --on 2027-01-09") == listing("2027-01-09", [
      "The Salt Road\n  fr | WORLD | ALL",
      "Winter Tides\n  de, fr | WORLD | ALL",
      "The Glass Orchard\n  ALL | WORLD | ALL",
    ])
    expect run_command("available office --title 'Autumn\tTides\u{200e}'")
      == refusal("no deal has the title \"Autumn Tides\"")
  })
}

test "a title with nothing visible in it is refused, like an empty one" with scenarios {
  (name, command) = each(
    ("deals.txt", "available"),
    ("deals.txt", "clashes"),
    ("deals.txt", "expand"),
    ("deals.txt", "compare"),
    ("deals.txt", "record"),
    ("offers.txt", "check"),
  )
  title = each("\u{200e}", "\u{1b}\t\u{a0}\u{200b}")
  message = "field 2 is empty, apart from invisible characters"
  in_office(() => {
    write_file(
      "office/{name}",
      "N1 | {title} | B | 2021-01-01 | 2021-01-01.. | exclusive | en | GB | ALL",
    )
    expect run_command("{command} office") == refusal("{name}:1: {message}")
  })
}

test "a bad line or a missing file stops the report" with scenarios {
  in_office(() => {
    write_file("office/deals.txt", "{deals_text}\nD4 | Salt")
    expect run_command("expand office") == refusal("deals.txt:4: expected 9 fields, but found 2")

    expect run_command("expand elsewhere")
      == refusal("\"elsewhere/history.txt\": no such file or folder")
  })
}

test "a file whose lines end some other way isn't taken for one comment" with scenarios {
  ending = each("\r", "\u{2028}")
  (name, text, command) = each(
    ("deals.txt", deals_text, "clashes"),
    ("deals.txt", deals_text, "available"),
    ("deals.txt", deals_text, "record"),
    ("history.txt", history_text, "record"),
    ("regions.txt", regions_text, "available"),
  )
  message = "the comment has a line break in it. End each line with LF or CR LF"
  in_office(() => {
    write_file("office/{name}", "# A heading\n{text}\n".replace("\n", ending))
    expect run_command("{command} office") == refusal("{name}:1: {message}")
  })
}

test "compare shows what the old reader gets wrong in affected deals" with scenarios {
  expected = """
    D1: EU changed after signing. The old reader misses the countries HR and adds the countries GB.
    D3: EU changed after signing. The old reader misses the countries GB.
    Unaffected and the same: 1. Affected by region changes: 2. Disagreements: 0.

    """
  in_office(() => {
    expect run_command("compare office") == CommandResult { stdout: expected }
  })
}

test "compare exits with 1 if the readers disagree about an unaffected deal" with scenarios {
  // Python has no year 0.
  expected = """
    D: DISAGREEMENT. The old reader refuses it ('0000-01-01' isn't a date).
    Unaffected and the same: 0. Affected by region changes: 0. Disagreements: 1.

    """
  in_office(() => {
    write_file(
      "office/deals.txt",
      "D | T | B | 2021-01-01 | 0000-01-01.. | exclusive | en | EU | ALL",
    )
    expect run_command("compare office") == CommandResult { exit_code: 1, stdout: expected }
  })
}

test "available lists each book's unsold rights" with scenarios {
  in_office(() => {
    expect run_command("available office") == listing("2027-03-01", [
      "Salt",
      "  de | WORLD ex (DACH) | ALL",
      "  en | WORLD ex (CH, HR, IE) | PRINT",
      "  en | WORLD | ebook",
      "  fr | WORLD | ALL",
      "Tides",
      "  ALL | WORLD | ALL",
    ])
  })
}

test "available takes a title and a date, and notes a non-exclusive deal" with scenarios {
  in_office(() => {
    expect run_command("available office --title TIDES --on 2024-12-31") == listing("2024-12-31", [
      "Tides",
      "  ALL | WORLD | ALL",
      "  note: D3 is non-exclusive, and runs 2015-01-01..2024-12-31",
    ])
    expect run_command("available office --title Tide") == refusal("no deal has the title \"Tide\"")
  })
}

test "a deal counts however its title is spelled" with scenarios {
  in_office(() => {
    write_file(
      "office/deals.txt",
      "{deals_text}\nD4 | SALT | B | 2021-01-01 | 2021-01-01.. | exclusive | ALL | WORLD | ALL",
    )
    expect run_command("available office --title salt")
      == listing("2027-03-01", ["Salt", "  nothing is available"])
  })
}

test "deals clash, and are found by --title, however their titles are spelled" with scenarios {
  spelling = each("'Tis", "‘T\u{200b}is", "’ TIS")
  alike = "B | 2021-01-01 | 2021-01-01.. | exclusive"
  in_office(() => {
    write_file(
      "office/deals.txt",
      "D1 | ‘Tis | {alike} | en, de | WORLD | ALL\nD2 | {spelling} | {alike} | en, fr | WORLD | ALL",
    )
    sold_out = listing("2027-03-01", ["‘Tis", "  nothing is available"])
    expect run_command("available office") == sold_out
    expect run_command("available office --title ’tis") == sold_out
    expect run_command("clashes office") == CommandResult {
      exit_code: 1,
      stdout: "‘Tis: D1 (B) and D2 (B) both hold en | AT | hardback on 2021-01-01\n",
    }
  })
}

test "a title in another country's quotation marks or dashes is the same book" with scenarios {
  spelling = each("「Salt」-II", "《Salt》-II", "'Salt'〜II", "'Salt'--II")
  alike = "B | 2021-01-01 | 2021-01-01.. | exclusive"
  in_office(() => {
    write_file(
      "office/deals.txt",
      "D1 | “Salt”—II | {alike} | en | WORLD | ALL\nD2 | {spelling} | {alike} | ALL | WORLD | ALL",
    )
    expect run_command("available office")
      == listing("2027-03-01", ["“Salt”—II", "  nothing is available"])
    expect run_command("clashes office").exit_code == 1
  })
}

const near_deals = """
  A1 | Salt, Sea and Sky | Ash | 2020-01-01 | 2020-01-01.. | exclusive | de | WORLD | ALL
  A2 | Salt Sea and Sky | Birk | 2021-01-01 | 2021-01-01.. | exclusive | de, fr | WORLD | ALL
  T1 | Tides | Ash | 2020-01-01 | 2020-01-01.. | exclusive | de | WORLD | ALL
  E1 | L'Été | Ash | 2020-01-01 | 2020-01-01.. | exclusive | de | WORLD | ALL
  E2 | L'Ete | Cedar | 2001-01-01 | 2001-01-01..2005-12-31 | non-exclusive | fr | WORLD | ALL

  """

test "titles that differ only in punctuation or accents stop the report" with scenarios {
  command = each("clashes office", "available office", "available office --title Tides")
  expected = near_titles([
    "\"Salt, Sea and Sky\" (A1), \"Salt Sea and Sky\" (A2)",
    "\"L'Été\" (E1), \"L'Ete\" (E2)",
  ])
  in_office(() => {
    write_file("office/deals.txt", near_deals)
    expect run_command(command) == expected
  })
}

test "a near title can't send control codes to the terminal" with scenarios {
  in_office(() => {
    write_file("office/deals.txt", near_deals.replace("L'Ete", "L'\u{1b}Ete"))
    expect run_command("clashes office").stderr.contains("\"L'Ete\" (E2)")
  })
}

test "near titles don't stop expand, compare or record" with scenarios {
  summary = "Unaffected and the same: 5. Affected by region changes: 0. Disagreements: 0.\n"
  in_office(() => {
    write_file("office/deals.txt", near_deals)
    expect run_command("expand office") == CommandResult { stdout: near_deals }
    expect run_command("compare office") == CommandResult { stdout: summary }
    expect run_command("record office") == CommandResult { stdout: "The history is up to date.\n" }
  })
}

test "other marks and symbols make separate books" with scenarios {
  alike = "Ash | 2020-01-01 | 2020-01-01.. | exclusive"
  in_office(() => {
    write_file(
      "office/deals.txt",
      """
        C1 | Maths | {alike} | de | WORLD | ALL
        C2 | Maths+ | {alike} | fr | WORLD | ALL
        K1 | कल | {alike} | de | WORLD | ALL
        K2 | कुल | {alike} | fr | WORLD | ALL
        E1 | L’Été | {alike} | de | WORLD | ALL
        E2 | l'été | {alike} | fr | WORLD | ALL
        """,
    )
    expect run_command("available office") == listing("2027-03-01", [
      "Maths\n  en, fr | WORLD | ALL",
      "Maths+\n  de, en | WORLD | ALL",
      "कल\n  en, fr | WORLD | ALL",
      "कुल\n  de, en | WORLD | ALL",
      "L’Été\n  en | WORLD | ALL",
    ])
  })
}

test "available points out a sold code that has left today's list" with scenarios {
  in_office(() => {
    write_file("office/regions.txt", regions_text.replace("paperback", "softback"))
    expect run_command("available office").stdout.contains(
      "  note: D1 holds paperback, no longer listed. Check any successor before you sell it\n"
    )
  })
}

// In 2025, GB was renamed UK, and print was split into hardback and paperback.
fn write_renamed_codes() {
  write_file(
    "office/history.txt",
    """
      2000-01-01 languages ALL = de en fr
      2000-01-01 countries WORLD = DE FR GB HR US
      2000-01-01 countries EU = DE FR GB
      2000-01-01 editions ALL = print ebook
      2025-01-01 countries WORLD = DE FR UK HR US
      2025-01-01 countries EU = DE FR UK
      2025-01-01 editions ALL = hardback paperback ebook
      """,
  )
  write_file(
    "office/regions.txt",
    """
      languages ALL = de en fr
      countries WORLD = DE FR UK HR US
      countries EU = DE FR UK
      editions ALL = hardback paperback ebook
      """,
  )
}

test "available points out an unsold code that has left today's list" with scenarios {
  in_office(() => {
    write_renamed_codes()
    write_file(
      "office/deals.txt",
      """
        B1 | Tides | Ash | 2020-01-01 | 2020-01-01.. | exclusive | en | WORLD ex (GB) | ALL
        B2 | Tides | Birk | 2020-01-01 | 2020-01-01..2027-01-08 | exclusive | de | WORLD ex (GB) | ALL
        B3 | Tides | Cedar | 2020-01-01 | 2020-01-01.. | non-exclusive | fr | WORLD ex (GB) | ALL
        """,
    )
    expect run_command("available office --on 2027-01-09") == listing("2027-01-09", [
      "Tides",
      "  de, fr | WORLD | ALL",
      "  note: B1 leaves out GB, no longer listed. Check whether a successor is still for sale",
      "  note: B3 is non-exclusive, and runs 2020-01-01..",
    ])
    expect run_command("clashes office") == CommandResult { stdout: "No clashes.\n" }
  })
}

test "the codes that a deal leaves out share a note, after the one for those it holds"
    with scenarios {
  in_office(() => {
    write_renamed_codes()
    write_file(
      "office/deals.txt",
      """
        S1 | Salt | Ash | 2020-01-01 | 2020-01-01..2027-01-09 | exclusive | en | WORLD ex (EU ex (DE, FR)) | ALL ex (print)
        S2 | Salt | Birk | 2020-01-01 | 2020-01-01.. | exclusive | de | GB | ALL ex (print)
        S3 | Salt | Cedar | 2020-01-01 | 2020-01-01.. | exclusive | fr | EU ex (DE, FR, GB), WORLD | ALL
        """,
    )
    expect run_command("available office --on 2027-01-09") == listing("2027-01-09", [
      "Salt",
      "  de | WORLD | ALL",
      "  note: S1 leaves out GB, print, no longer listed. Check whether a successor is still for sale",
      "  note: S2 holds GB, no longer listed. Check any successor before you sell it",
      "  note: S2 leaves out print, no longer listed. Check whether a successor is still for sale",
    ])
  })
}

test "clashes names a right and a day for each pair in one book" with scenarios {
  ending = "Dune | 2022-01-01 | 2022-02-01.. | exclusive | ALL | CH, US | paperback"
  expected = """
    Salt: D1 (Ash) and D4 (Dune) both hold en | CH | paperback on 2022-02-01
    Salt: D2 (Birke) and D4 (Dune) both hold de | CH | paperback on 2022-02-01

    """
  in_office(() => {
    write_file("office/deals.txt", "{deals_text}\nD4 | Tides | {ending}")
    expect run_command("clashes office") == CommandResult { stdout: "No clashes.\n" }
    write_file("office/deals.txt", "{deals_text}\nD4 | salt | {ending}")
    expect run_command("clashes office") == CommandResult { exit_code: 1, stdout: expected }
  })
}

// Two exclusive deals that are alike but for their editions.
fn write_rival_deals(ours: Str, theirs: Str) {
  alike = "Salt | B | 2021-01-01 | 2021-01-01.. | exclusive | en | GB"
  write_file("office/deals.txt", "D1 | {alike} | {ours}\nD2 | {alike} | {theirs}")
}

const unrecorded_editions = "note: no deal follows the edits to ALL until you run `rights record`\n"

fn clash_over(edition: Str, notes: Str = "") -> CommandResult {
  stdout = "Salt: D1 (B) and D2 (B) both hold en | GB | {edition} on 2021-01-01\n{notes}"
  CommandResult { exit_code: 1, stdout }
}

test "deals clash over a new code, whether or not it's recorded" with scenarios {
  in_office(() => {
    write_rival_deals("ALL ex (PRINT)", "ALL ex (ebook)")
    expect run_command("clashes office") == CommandResult { stdout: "No clashes.\n" }
    write_file("office/regions.txt", regions_text.replace("ebook", "ebook film"))
    expect run_command("clashes office") == clash_over("film", unrecorded_editions)
    expect run_command("record office").exit_code == 0
    expect run_command("clashes office") == clash_over("film")
  })
}

fn both_hold(edition: Str) -> Text {
  """
    note: Salt: D1 holds {edition}, no longer listed. Check any successor against D2
    note: Salt: D2 holds {edition}, no longer listed. Check any successor against D1

    """
}

test "deals still clash over a code that has been dropped" with scenarios {
  in_office(() => {
    write_rival_deals("ALL ex (PRINT)", "ALL ex (PRINT)")
    write_file("office/regions.txt", regions_text.replace(" ebook", ""))
    expect run_command("clashes office")
      == clash_over("ebook", unrecorded_editions + both_hold("ebook"))
    expect run_command("record office").exit_code == 0
    expect run_command("clashes office") == clash_over("ebook", both_hold("ebook"))
  })
}

// Paperbacks were dropped in 2015, between the signing of the two deals.
fn write_deals_around_a_drop(later_editions: Str) {
  write_file("office/regions.txt", regions_text.replace(" paperback", ""))
  write_file(
    "office/history.txt",
    """
      {history_text}
      2015-01-01 editions ALL = hardback ebook
      2015-01-01 editions PRINT = hardback
      """,
  )
  write_file(
    "office/deals.txt",
    """
      D1 | Salt | B | 2010-01-01 | 2010-01-01.. | exclusive | en | GB | PRINT
      D2 | Salt | B | 2021-01-01 | 2021-01-01.. | exclusive | en | GB | {later_editions}
      """,
  )
}

const paperback_note =
  "note: Salt: D1 holds paperback, no longer listed. Check any successor against D2\n"

test "ALL doesn't clash over a code that was dropped before signing" with scenarios {
  in_office(() => {
    write_deals_around_a_drop("ALL ex (PRINT)")
    expect run_command("clashes office")
      == CommandResult { stdout: "No clashes.\n{paperback_note}" }
  })
}

test "a deal that names a dropped code still clashes over it" with scenarios {
  in_office(() => {
    write_deals_around_a_drop("ALL ex (PRINT), paperback")
    expect run_command("clashes office") == clash_over("paperback", both_hold("paperback"))
  })
}

test "clashes says when a sold code's successor may have been sold again" with scenarios {
  terms = "Salt | B | 2027-03-01 | 2027-03-01.. | exclusive | en | CH | softback"
  expected = """
    No clashes.
    note: Salt: D1 holds paperback, no longer listed. Check any successor against D4

    """
  in_office(() => {
    write_file("office/regions.txt", regions_text.replace("paperback", "softback"))
    expect run_command("record office").exit_code == 0
    write_file("office/deals.txt", "{deals_text}\nD4 | {terms}")
    expect run_command("clashes office") == CommandResult { stdout: expected }
  })
}

test "clashes says when it has left out edits that aren't recorded" with scenarios {
  expected = """
    No clashes.
    note: no deal follows the edits to EU until you run `rights record`

    """
  in_office(() => {
    add_ch_to_eu()
    expect run_command("clashes office") == CommandResult { stdout: expected }
  })
}

test "clashes stops if today's list can't be read" with scenarios {
  in_office(() => {
    write_file("office/regions.txt", "{regions_text}\nfilm")
    expect run_command("clashes office") == refusal("regions.txt:7: expected `KIND NAME = CODES`")
  })
}

fn add_ch_to_eu() {
  write_file("office/regions.txt", regions_text.replace("EU = AT", "EU = CH AT"))
}

test "a recorded edit reaches new deals, and no older one" with scenarios {
  definition = "2027-03-01 countries EU = CH AT DE FR HR IE\n"
  new_deal = "D4 | Tides | B | 2027-03-01 | 2027-03-01.. | exclusive | fr"
  in_office(() => {
    add_ch_to_eu()
    expect run_command("available office").stdout.contains("the edits to EU until")
    expect run_command("record office") == CommandResult { stdout: definition }
    expect read_file("office/history.txt") == "{history_text}\n{definition}"
    expect run_command("record office") == CommandResult { stdout: "The history is up to date.\n" }
    expect not run_command("available office").stdout.contains("note")

    write_file("office/deals.txt", "{deals_text}\n{new_deal} | EU | ALL")
    expect run_command("expand office").stdout
      == "{expanded_deals}{new_deal} | AT, CH, DE, FR, HR, IE | ALL\n"
  })
}

fn would_change(id: Str, signed: Str, since: Str, lines: [Text]) -> CommandResult {
  refusal("""
    that would change {id}, which was signed on {signed}.
    If it was signed under the old regions, give a later --from, which leaves it with the old ones.
    If it was signed under the new ones, add these lines to history.txt by hand, which applies them to every deal signed from {since}:
    {lines.join("\n")}
    """)
}

test "record leaves the history alone if a deal would change" with scenarios {
  in_office(() => {
    write_file("office/regions.txt", regions_text.replace("DACH = AT", "DACH ="))
    expect run_command("record office --from 2021-01-01")
      == would_change("D2", "2021-05-01", "2021-01-01", ["2021-01-01 countries DACH = CH DE"])

    expect read_file("office/history.txt") == history_text
  })
}

test "record gives both ways out for a deal that was signed on the day of an edit" with scenarios {
  is_under_new_regions = each(true, false)
  line = "2027-03-01 countries EU = CH AT DE FR HR IE"
  in_office(() => {
    add_ch_to_eu()
    write_file(
      "office/deals.txt",
      "A1 | Salt | Ash | 2027-03-01 | 2027-03-01.. | exclusive | ALL | EU | ALL",
    )
    expect run_command("record office") == would_change("A1", "2027-03-01", "2027-03-01", [line])
    expect read_file("office/history.txt") == history_text

    if is_under_new_regions {
      write_file("office/history.txt", "{history_text}\n{line}")
      expect run_command("available office")
        == listing("2027-03-01", ["Salt", "  ALL | GB, US | ALL"])
    } else {
      expect run_command("record office --from 2027-03-02")
        == CommandResult { stdout: "2027-03-02 countries EU = CH AT DE FR HR IE\n" }
      expect run_command("available office") == listing(
        "2027-03-01",
        ["Salt", "  ALL | CH, GB, US | ALL"],
        notes: "{later_definition("countries EU", "2027-03-02")}\n",
      )
    }
  })
}

test "record won't take a code from a deal for ALL, and a later date keeps the clash"
    with scenarios {
  lists: List<Text> = [
    "languages ALL = de en fr",
    "countries WORLD = DE FR GB US",
    "editions ALL = print ebook audio",
  ]
  history = lists.map(list => "2000-01-01 {list}\n").join("")
  clash = """
    Tides: A1 (Ash) and A2 (Birk) both hold en | DE | audio on 2027-02-01
    note: Tides: A1 holds audio, no longer listed. Check any successor against A2
    note: Tides: A2 holds audio, no longer listed. Check any successor against A1

    """
  in_office(() => {
    write_file("office/history.txt", history)
    write_file("office/regions.txt", lists.join("\n").replace(" audio", ""))
    write_file(
      "office/deals.txt",
      """
        A1 | Tides | Ash | 2020-01-01 | 2020-01-01.. | exclusive | en | WORLD | ALL ex (print)
        A2 | Tides | Birk | 2027-01-09 | 2027-02-01.. | exclusive | en | WORLD | ALL ex (ebook)
        """,
    )
    expect run_command("record office --from 2027-01-09")
      == would_change("A2", "2027-01-09", "2027-01-09", ["2027-01-09 editions ALL = print ebook"])
    expect read_file("office/history.txt") == history

    expect run_command("record office --from 2027-01-10")
      == CommandResult { stdout: "2027-01-10 editions ALL = print ebook\n" }
    expect run_command("clashes office") == CommandResult { exit_code: 1, stdout: clash }
  })
}

test "record's refusal shows every line whole, however long it is" with scenarios {
  var world = "countries WORLD = AT CH DE FR GB HR IE US"
  for number in 0..500 { world.add(" C{number}") }
  in_office(() => {
    write_file("office/regions.txt", "languages ALL = de en fr\n{world}\neditions ALL = ebook")
    expect run_command("record office --from 2021-01-01")
      == would_change("D2", "2021-05-01", "2021-01-01", [
        "2021-01-01 {world}",
        "2021-01-01 editions ALL = ebook",
        "2021-01-01 countries EU =",
        "2021-01-01 countries DACH =",
        "2021-01-01 editions PRINT =",
      ])
  })
}

test "record says when an edit was already recorded from a later date" with scenarios {
  expected = """
    Nothing was added.
    note: the last definition of countries EU applies only from 2027-03-01. To backdate it, edit history.txt

    """
  in_office(() => {
    add_ch_to_eu()
    expect run_command("record office").exit_code == 0
    expect run_command("record office --from 2027-02-01") == CommandResult { stdout: expected }
  })
}

fn later_definition(region: Str, since: Str) -> Text {
  "note: the last definition of {region} applies only from {since}."
    + " Spell it out in a deal signed earlier"
}

test "available notes each region whose last definition starts after its date" with scenarios {
  regions = """
    languages ALL = de en fr
    countries WORLD = CH DE FR GB JP US
    countries EU = DE FR
    countries ALPS = CH DE FR
    editions ALL = print ebook audio
    editions DIGITAL = ebook audio
    """
  history = """
    2000-01-01 languages ALL = de en fr
    2000-01-01 countries WORLD = CH DE FR GB US
    2000-01-01 countries EU = DE FR GB
    2000-01-01 countries ALPS = CH DE
    2000-01-01 editions ALL = print ebook audio
    2027-01-09 countries ALPS = CH DE FR
    2027-01-10 editions DIGITAL = ebook audio
    2027-02-01 countries EU = DE FR
    2027-02-01 countries WORLD = CH DE FR GB JP US
    """
  expected = """
    Available from 2027-01-09, as languages | countries | editions
    {later_definition("countries EU", "2027-02-01")}
    {later_definition("editions DIGITAL", "2027-01-10")}

    Tides
      de, fr | WORLD | ALL
      en | EU | ALL

    """
  in_office(() => {
    write_file("office/regions.txt", regions)
    write_file("office/history.txt", history)
    write_file(
      "office/deals.txt",
      "A1 | Tides | Ash | 2020-01-01 | 2020-01-01.. | exclusive | en | WORLD ex (DE, FR) | ALL",
    )
    expect run_command("available office --on 2027-01-09") == CommandResult { stdout: expected }
  })
}

test "notes on later definitions follow the one on edits, in the order of today's list"
    with scenarios {
  later = """
    2027-04-01 countries DACH = AT CH DE
    2027-06-01 countries EU = AT DE FR
    2027-05-01 countries EU = AT DE
    2027-04-01 editions PRINT = hardback
    """
  in_office(() => {
    write_file("office/history.txt", "{history_text}\n{later}")
    write_file("office/regions.txt", regions_text.replace("editions PRINT", "# editions PRINT"))
    expect run_command("available office --title Tides").stdout.lines()[1..5] == [
      "note: no deal follows the edits to EU, PRINT until you run `rights record`",
      later_definition("countries EU", "2027-06-01"),
      later_definition("countries DACH", "2027-04-01"),
      "",
    ]
  })
}

test "whatever fails, the history is the old one or the new one" with scenarios {
  in_office(() => {
    add_ch_to_eu()
    check_all_or_nothing("record office")
  })
}

test "a command beside record acts as if it ran before or after" with scenarios {
  other = each("record office --from 2027-04-01", "available office")
  in_office(() => {
    add_ch_to_eu()
    check_concurrent("record office", other)
  })
}
