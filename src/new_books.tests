// These tests run the real main on a simulated machine, in an office that has a books.txt.
import server/scenarios { CommandResult, run_command, write_file }
import ./main
import ./samples { history_text, regions_text }

const salt_road = "S2 | The Salt Road | Birkenhaus | 2018-10-12 | 2019-01-01..2028-12-31 | exclusive | de | WORLD | ALL"

const spring_list =
  "# Spring list\nThe Glass Orchard\n\nthe salt  road\n  Ash and Amber  \nTHE GLASS ORCHARD\n"

fn in_office(books_text: [u8], scene: fn()) {
  files: [(Str, [u8])] = [
    ("office/regions.txt", regions_text),
    ("office/history.txt", history_text),
    ("office/deals.txt", salt_road),
    ("office/books.txt", books_text),
  ]
  scenarios.run(main.main, autostart: false, files: files, scene)
}

fn available(options: Str = "") -> CommandResult {
  run_command("available office --on 2027-01-09 {options}")
}

fn listing(blocks: [Text]) -> CommandResult {
  heading = "Available from 2027-01-09, as languages | countries | editions"
  CommandResult { stdout: "{heading}\n\n{blocks.join("\n\n")}\n" }
}

const partly_sold = "The Salt Road\n  en, fr | WORLD | ALL"

fn unsold(title: Str) -> Text { "{title}\n  ALL | WORLD | ALL" }

fn refusal(message: Str) -> CommandResult {
  CommandResult { exit_code: 2, stderr: "rights: {message}\n" }
}

test "new books come last, once each, in the file's order and spelling" with scenarios {
  in_office(spring_list, () => {
    expect available()
      == listing([partly_sold, unsold("The Glass Orchard"), unsold("Ash and Amber")])
  })
}

test "a title can stay in the file after its first sale, even one that has ended" with scenarios {
  sale = "A1 | ASH AND AMBER | Ost | 2020-01-01 | 2020-01-01..2020-12-31 | non-exclusive"
  in_office(spring_list, () => {
    write_file("office/deals.txt", "{sale} | de | DE | ALL\n{salt_road}")
    expect available()
      == listing([unsold("ASH AND AMBER"), partly_sold, unsold("The Glass Orchard")])
  })
}

test "a file with no new title changes nothing" with scenarios {
  in_office(each("", "# None yet\n\n", "THE SALT ROAD"), () => {
    expect available() == listing([partly_sold])
  })
}

test "--title finds a new book, and refuses a title that's in neither file" with scenarios {
  in_office(spring_list, () => {
    expect available("--title 'ash and amber'") == listing([unsold("Ash and Amber")])
    expect available("--title 'the salt road'") == listing([partly_sold])
    expect available("--title 'The Grass Orchard'")
      == refusal("no deal has the title \"The Grass Orchard\"")
  })
}

fn near_titles(sets: [Text]) -> CommandResult {
  refusal("""
    the titles on each line differ only in punctuation or accents, so they may be one book:
      {sets.join("\n  ")}
    Spell them alike or, if they are different books, add a word such as the author's name.
    """)
}

test "a title that's near a deal's stops the list, whatever that deal's terms" with scenarios {
  ended = "E1 | L'Été | Ost | 2020-01-01 | 2020-01-01..2020-12-31 | non-exclusive | de | DE | ALL"
  in_office("L'Ete\nAsh and Amber\n\nThe Salt-Road", () => {
    write_file("office/deals.txt", "{salt_road}\n{ended}")
    expect available(each("", "--title 'The Salt-Road'", "--title 'Ash and Amber'"))
      == near_titles([
        "\"L'Été\" (E1), \"L'Ete\" (books.txt:1)",
        "\"The Salt Road\" (S2), \"The Salt-Road\" (books.txt:4)",
      ])
  })
}

test "new books with near titles are both listed, since neither has sold anything" with scenarios {
  in_office("Résumé\nResume", () => {
    expect available() == listing([partly_sold, unsold("Résumé"), unsold("Resume")])
  })
}

test "comments and line endings are as in deals.txt" with scenarios {
  in_office("\u{feff}# title | year\r\n#\r\n\t#Girlboss\r\nNo # 9", () => {
    expect available() == listing([partly_sold, unsold("#Girlboss"), unsold("No # 9")])
  })
}

test "a bad line stops the list" with scenarios {
  advice = "has a line break in it. End each line with LF or CR LF"
  (line, message) = each(
    ("Ash and Amber | Nord", "a title can't have a | in it"),
    ("Ash and Amber\rThe Salt Road", "the title {advice}"),
    ("Ash and Amber\u{2028}The Salt Road", "the title {advice}"),
    ("# Spring list\rAsh and Amber", "the comment {advice}"),
    ("\u{a0}\u{200b}", "the line has only invisible characters"),
  )
  in_office("The Glass Orchard\n{line}\n", () => {
    expect available(each("", "--title 'The Salt Road'")) == refusal("books.txt:2: {message}")
  })
}

test "a file that can't be read isn't taken for a missing one" with scenarios {
  in_office([0xff], () => {
    expect available() == refusal("\"office/books.txt\": it isn't UTF-8 text")
  })
}

test "no other command reads the file" with scenarios {
  command = each("clashes", "expand", "compare", "record")
  in_office("", () => {
    before = run_command("{command} office")
    write_file("office/books.txt", each("Ash and Amber | Nord", "The Salt Road!"))
    expect before.exit_code == 0 and run_command("{command} office") == before
  })
}
