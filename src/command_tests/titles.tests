// How each command reads, matches and prints titles.
import server/scenarios { CommandResult, run_command, write_file }
import /src/samples { deals_text }
import ./helpers { expanded_deals, in_office, listing, near_titles, refusal }

test "a title can't send control codes to the terminal" with scenarios {
  in_office(() => {
    write_file("office/deals.txt", deals_text.replace("Tides", "Ti\u{1b}des"))
    expect run_command("expand office") == CommandResult { stdout: expanded_deals }
  })
}

test "a title is printed with a space for a tab, and no direction marks" with scenarios {
  alike = "2020-01-01 | 2020-01-01.. | exclusive"
  in_office(() => {
    write_file(
      "office/deals.txt",
      """
        A1 | The Salt Road\u{200e} | Ash | {alike} | en | WORLD | ALL
        A2 | The Salt Road | Birk | {alike} | de | WORLD | ALL
        B1 | Winter\tTides | Ash | {alike} | en | WORLD | ALL
        """,
    )
    write_file("office/books.txt", "\u{202a}The Glass\tOrchard\u{202c}\n")
    expect run_command("available office --on 2027-01-09") == listing("2027-01-09", [
      "The Salt Road\n  fr | WORLD | ALL",
      "Winter Tides\n  de, fr | WORLD | ALL",
      "The Glass Orchard\n  ALL | WORLD | ALL",
    ])
    expect run_command("available office --title 'Autumn\tTides\u{200e}'")
      == refusal("no deal has the title \"Autumn Tides\"")
  })
}

test "a title with nothing visible in it is refused, like an empty one" with scenarios {
  (name, command) = each(
    ("deals.txt", "available"),
    ("deals.txt", "clashes"),
    ("deals.txt", "expand"),
    ("deals.txt", "compare"),
    ("deals.txt", "record"),
    ("offers.txt", "check"),
  )
  title = each("\u{200e}", "\u{1b}\t\u{a0}\u{200b}")
  message = "field 2 is empty, apart from invisible characters"
  in_office(() => {
    write_file(
      "office/{name}",
      "N1 | {title} | B | 2021-01-01 | 2021-01-01.. | exclusive | en | GB | ALL",
    )
    expect run_command("{command} office") == refusal("{name}:1: {message}")
  })
}

test "a deal counts however its title is spelled" with scenarios {
  in_office(() => {
    write_file(
      "office/deals.txt",
      "{deals_text}\nD4 | SALT | B | 2021-01-01 | 2021-01-01.. | exclusive | ALL | WORLD | ALL",
    )
    expect run_command("available office --title salt")
      == listing("2027-03-01", ["Salt", "  nothing is available"])
  })
}

test "deals clash, and are found by --title, however their titles are spelled" with scenarios {
  spelling = each("'Tis", "‘T\u{200b}is", "’ TIS")
  alike = "B | 2021-01-01 | 2021-01-01.. | exclusive"
  in_office(() => {
    write_file(
      "office/deals.txt",
      "D1 | ‘Tis | {alike} | en, de | WORLD | ALL\nD2 | {spelling} | {alike} | en, fr | WORLD | ALL",
    )
    sold_out = listing("2027-03-01", ["‘Tis", "  nothing is available"])
    expect run_command("available office") == sold_out
    expect run_command("available office --title ’tis") == sold_out
    expect run_command("clashes office") == CommandResult {
      exit_code: 1,
      stdout: "‘Tis: D1 (B) and D2 (B) both hold en | AT | hardback on 2021-01-01\n",
    }
  })
}

test "a title in another country's quotation marks or dashes is the same book" with scenarios {
  spelling = each("「Salt」-II", "《Salt》-II", "'Salt'〜II", "'Salt'--II")
  alike = "B | 2021-01-01 | 2021-01-01.. | exclusive"
  in_office(() => {
    write_file(
      "office/deals.txt",
      "D1 | “Salt”—II | {alike} | en | WORLD | ALL\nD2 | {spelling} | {alike} | ALL | WORLD | ALL",
    )
    expect run_command("available office")
      == listing("2027-03-01", ["“Salt”—II", "  nothing is available"])
    expect run_command("clashes office").exit_code == 1
  })
}

const near_deals = """
  A1 | Salt, Sea and Sky | Ash | 2020-01-01 | 2020-01-01.. | exclusive | de | WORLD | ALL
  A2 | Salt Sea and Sky | Birk | 2021-01-01 | 2021-01-01.. | exclusive | de, fr | WORLD | ALL
  T1 | Tides | Ash | 2020-01-01 | 2020-01-01.. | exclusive | de | WORLD | ALL
  E1 | L'Été | Ash | 2020-01-01 | 2020-01-01.. | exclusive | de | WORLD | ALL
  E2 | L'Ete | Cedar | 2001-01-01 | 2001-01-01..2005-12-31 | non-exclusive | fr | WORLD | ALL

  """

test "titles that differ only in punctuation or accents stop the report" with scenarios {
  command = each("clashes office", "available office", "available office --title Tides")
  expected = near_titles([
    "\"Salt, Sea and Sky\" (A1), \"Salt Sea and Sky\" (A2)",
    "\"L'Été\" (E1), \"L'Ete\" (E2)",
  ])
  in_office(() => {
    write_file("office/deals.txt", near_deals)
    expect run_command(command) == expected
  })
}

test "a near title can't send control codes to the terminal" with scenarios {
  in_office(() => {
    write_file("office/deals.txt", near_deals.replace("L'Ete", "L'\u{1b}Ete"))
    expect run_command("clashes office").stderr.contains("\"L'Ete\" (E2)")
  })
}

test "near titles don't stop expand, compare or record" with scenarios {
  summary = "Unaffected and the same: 5. Affected by region changes: 0. Disagreements: 0.\n"
  in_office(() => {
    write_file("office/deals.txt", near_deals)
    expect run_command("expand office") == CommandResult { stdout: near_deals }
    expect run_command("compare office") == CommandResult { stdout: summary }
    expect run_command("record office") == CommandResult { stdout: "The history is up to date.\n" }
  })
}

test "other marks and symbols make separate books" with scenarios {
  alike = "Ash | 2020-01-01 | 2020-01-01.. | exclusive"
  in_office(() => {
    write_file(
      "office/deals.txt",
      """
        C1 | Maths | {alike} | de | WORLD | ALL
        C2 | Maths+ | {alike} | fr | WORLD | ALL
        K1 | कल | {alike} | de | WORLD | ALL
        K2 | कुल | {alike} | fr | WORLD | ALL
        E1 | L’Été | {alike} | de | WORLD | ALL
        E2 | l'été | {alike} | fr | WORLD | ALL
        """,
    )
    expect run_command("available office") == listing("2027-03-01", [
      "Maths\n  en, fr | WORLD | ALL",
      "Maths+\n  de, en | WORLD | ALL",
      "कल\n  en, fr | WORLD | ALL",
      "कुल\n  de, en | WORLD | ALL",
      "L’Été\n  en | WORLD | ALL",
    ])
  })
}
