import server/scenarios { CommandResult, run_command, write_file }
import /src/samples { history_text, regions_text }
import ./helpers { Office, around_an_edit, in_office, later_definition, listing, refusal }

test "available lists each book's unsold rights" with scenarios {
  in_office(() => {
    expect run_command("available office") == listing("2027-03-01", [
      "Salt",
      "  de | WORLD ex (DACH) | ALL",
      "  en | WORLD ex (CH, HR, IE) | PRINT",
      "  en | WORLD | ebook",
      "  fr | WORLD | ALL",
      "Tides",
      "  ALL | WORLD | ALL",
    ])
  })
}

test "available takes a title and a date, and notes a non-exclusive deal" with scenarios {
  in_office(() => {
    expect run_command("available office --title TIDES --on 2024-12-31") == listing("2024-12-31", [
      "Tides",
      "  ALL | WORLD | ALL",
      "  note: D3 is non-exclusive, and runs 2015-01-01..2024-12-31",
    ])
    expect run_command("available office --title Tide") == refusal("no deal has the title \"Tide\"")
  })
}

test "available notes each region whose last definition starts after its date" with scenarios {
  regions = """
    languages ALL = de en fr
    countries WORLD = CH DE FR GB JP US
    countries EU = DE FR
    countries ALPS = CH DE FR
    editions ALL = print ebook audio
    editions DIGITAL = ebook audio
    """
  history = """
    2000-01-01 languages ALL = de en fr
    2000-01-01 countries WORLD = CH DE FR GB US
    2000-01-01 countries EU = DE FR GB
    2000-01-01 countries ALPS = CH DE
    2000-01-01 editions ALL = print ebook audio
    2027-01-09 countries ALPS = CH DE FR
    2027-01-10 editions DIGITAL = ebook audio
    2027-02-01 countries EU = DE FR
    2027-02-01 countries WORLD = CH DE FR GB JP US
    """
  expected = """
    Available from 2027-01-09, as languages | countries | editions
    {later_definition("countries EU", "2027-02-01")}
    {later_definition("editions DIGITAL", "2027-01-10")}

    Tides
      de, fr | WORLD | ALL
      en | EU | ALL

    """
  in_office(() => {
    write_file("office/regions.txt", regions)
    write_file("office/history.txt", history)
    write_file(
      "office/deals.txt",
      "A1 | Tides | Ash | 2020-01-01 | 2020-01-01.. | exclusive | en | WORLD ex (DE, FR) | ALL",
    )
    expect run_command("available office --on 2027-01-09") == CommandResult { stdout: expected }
  })
}

test "notes on later definitions follow the one on edits, in the order of today's list"
    with scenarios {
  later = """
    2027-04-01 countries DACH = AT CH DE
    2027-06-01 countries EU = AT DE FR
    2027-05-01 countries EU = AT DE
    2027-04-01 editions PRINT = hardback
    """
  in_office(() => {
    write_file("office/history.txt", "{history_text}\n{later}")
    write_file("office/regions.txt", regions_text.replace("editions PRINT", "# editions PRINT"))
    expect run_command("available office --title Tides").stdout.lines()[1..5] == [
      "note: no deal follows the edits to EU, PRINT until you run `rights record`",
      later_definition("countries EU", "2027-06-01"),
      later_definition("countries DACH", "2027-04-01"),
      "",
    ]
  })
}

test "rows are written with an unrecorded edit, which no deal follows" with scenarios {
  deals = """
    A1 | Salt | Ash | 2021-01-01 | 2021-01-01..2027-01-09 | exclusive | ALL | EU | ALL
    A2 | Salt | Birk | 2021-01-01 | 2030-01-01.. | exclusive | ALL | WORLD ex (EU) | ALL
    B1 | Tides | Cedar | 2021-01-01 | 2021-01-01.. | exclusive | ALL | WORLD ex (EU) | ALL
    """
  regions = regions_text.replace("EU = AT", "EU = AT CH")
  in_office(Office { ..around_an_edit, regions, deals }, () => {
    expect run_command("available office --on 2027-01-09") == listing(
      "2027-01-09",
      ["Salt", "  nothing is available", "Tides", "  ALL | EU ex (CH) | ALL"],
      notes: "note: no deal follows the edits to EU until you run `rights record`\n",
    )
  })
}
