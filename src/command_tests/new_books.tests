import server/scenarios { CommandResult, run_command, write_file }
import ./helpers { Office, around_an_edit, in_office, listing, near_titles, refusal }

const salt_road = "S2 | The Salt Road | Birkenhaus | 2018-10-12 | 2019-01-01..2028-12-31 | exclusive | de | WORLD | ALL"

const spring_list =
  "# Spring list\nThe Glass Orchard\n\nthe salt  road\n  Ash and Amber  \nTHE GLASS ORCHARD\n"

fn with_books(books: [u8]) -> Office { Office { deals: salt_road, books: copy books } }

const day = "2027-01-09"

fn available(options: Str = "") -> CommandResult {
  run_command("available office --on {day} {options}")
}

const partly_sold = "The Salt Road\n  en, fr | WORLD | ALL"

fn unsold(title: Str) -> Text { "{title}\n  ALL | WORLD | ALL" }

test "new books come last, once each, in the file's order and spelling" with scenarios {
  in_office(with_books(spring_list), () => {
    expect available()
      == listing(day, [partly_sold, unsold("The Glass Orchard"), unsold("Ash and Amber")])
  })
}

test "a title can stay in the file after its first sale, even one that has ended" with scenarios {
  sale = "A1 | ASH AND AMBER | Ost | 2020-01-01 | 2020-01-01..2020-12-31 | non-exclusive"
  in_office(with_books(spring_list), () => {
    write_file("office/deals.txt", "{sale} | de | DE | ALL\n{salt_road}")
    expect available()
      == listing(day, [unsold("ASH AND AMBER"), partly_sold, unsold("The Glass Orchard")])
  })
}

test "a file with no new title changes nothing" with scenarios {
  in_office(with_books(each("", "# None yet\n\n", "THE SALT ROAD")), () => {
    expect available() == listing(day, [partly_sold])
  })
}

test "--title finds a new book, and refuses a title that's in neither file" with scenarios {
  in_office(with_books(spring_list), () => {
    expect available("--title 'ash and amber'") == listing(day, [unsold("Ash and Amber")])
    expect available("--title 'the salt road'") == listing(day, [partly_sold])
    expect available("--title 'The Grass Orchard'")
      == refusal("no deal has the title \"The Grass Orchard\"")
  })
}

test "a title that's near a deal's stops the list, whatever that deal's terms" with scenarios {
  ended = "E1 | L'Été | Ost | 2020-01-01 | 2020-01-01..2020-12-31 | non-exclusive | de | DE | ALL"
  in_office(with_books("L'Ete\nAsh and Amber\n\nThe Salt-Road"), () => {
    write_file("office/deals.txt", "{salt_road}\n{ended}")
    expect available(each("", "--title 'The Salt-Road'", "--title 'Ash and Amber'"))
      == near_titles([
        "\"L'Été\" (E1), \"L'Ete\" (books.txt:1)",
        "\"The Salt Road\" (S2), \"The Salt-Road\" (books.txt:4)",
      ])
  })
}

test "a title that's near a non-exclusive deal's is named by its line" with scenarios {
  in_office(around_an_edit, () => {
    write_file("office/books.txt", "The Glass Orchard\nTides!\n")
    expect available() == near_titles(["\"Tides\" (D3), \"Tides!\" (books.txt:2)"])
  })
}

test "new books with near titles are both listed, since neither has sold anything" with scenarios {
  in_office(with_books("Résumé\nResume"), () => {
    expect available() == listing(day, [partly_sold, unsold("Résumé"), unsold("Resume")])
  })
}

test "comments and line endings are as in deals.txt" with scenarios {
  in_office(with_books("\u{feff}# title | year\r\n#\r\n\t#Girlboss\r\nNo # 9"), () => {
    expect available() == listing(day, [partly_sold, unsold("#Girlboss"), unsold("No # 9")])
  })
}

test "a bad line stops the list" with scenarios {
  advice = "has a line break in it. End each line with LF or CR LF"
  (line, message) = each(
    ("Ash and Amber | Nord", "a title can't have a | in it"),
    ("Ash and Amber\rThe Salt Road", "the title {advice}"),
    ("Ash and Amber\u{2028}The Salt Road", "the title {advice}"),
    ("# Spring list\rAsh and Amber", "the comment {advice}"),
    ("\u{a0}\u{200b}", "the line has only invisible characters"),
  )
  in_office(with_books("The Glass Orchard\n{line}\n"), () => {
    expect available(each("", "--title 'The Salt Road'")) == refusal("books.txt:2: {message}")
  })
}

test "a file that can't be read isn't taken for a missing one" with scenarios {
  in_office(with_books([0xff]), () => {
    expect available() == refusal("\"office/books.txt\": it isn't UTF-8 text")
  })
}

test "no other command reads the file" with scenarios {
  command = each("clashes", "expand", "compare", "record")
  in_office(with_books(""), () => {
    before = run_command("{command} office")
    write_file("office/books.txt", each("Ash and Amber | Nord", "The Salt Road!"))
    expect before.exit_code == 0 and run_command("{command} office") == before
  })
}
