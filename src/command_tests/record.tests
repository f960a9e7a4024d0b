import server/scenarios {
  CommandResult, check_all_or_nothing, check_concurrent, read_file, run_command, write_file,
}
import /src/samples { deals_text, history_text, regions_text }
import ./helpers {
  Office, add_ch_to_eu, around_an_edit, expanded_deals, in_office, later_definition, listing,
  refusal, report, would_change,
}

test "a recorded edit reaches new deals, and no older one" with scenarios {
  definition = "2027-03-01 countries EU = CH AT DE FR HR IE\n"
  new_deal = "D4 | Tides | B | 2027-03-01 | 2027-03-01.. | exclusive | fr"
  in_office(() => {
    add_ch_to_eu()
    expect run_command("available office").stdout.contains("the edits to EU until")
    expect run_command("record office") == CommandResult { stdout: definition }
    expect read_file("office/history.txt") == "{history_text}\n{definition}"
    expect run_command("record office") == CommandResult { stdout: "The history is up to date.\n" }
    expect not run_command("available office").stdout.contains("note")

    write_file("office/deals.txt", "{deals_text}\n{new_deal} | EU | ALL")
    expect run_command("expand office").stdout
      == "{expanded_deals}{new_deal} | AT, CH, DE, FR, HR, IE | ALL\n"
  })
}

test "record leaves the history alone if a deal would change" with scenarios {
  in_office(() => {
    write_file("office/regions.txt", regions_text.replace("DACH = AT", "DACH ="))
    expect run_command("record office --from 2021-01-01")
      == would_change("D2", "2021-05-01", "2021-01-01", ["2021-01-01 countries DACH = CH DE"])

    expect read_file("office/history.txt") == history_text
  })
}

test "record gives both ways out for a deal that was signed on the day of an edit" with scenarios {
  is_under_new_regions = each(true, false)
  line = "2027-03-01 countries EU = CH AT DE FR HR IE"
  in_office(() => {
    add_ch_to_eu()
    write_file(
      "office/deals.txt",
      "A1 | Salt | Ash | 2027-03-01 | 2027-03-01.. | exclusive | ALL | EU | ALL",
    )
    expect run_command("record office") == would_change("A1", "2027-03-01", "2027-03-01", [line])
    expect read_file("office/history.txt") == history_text

    if is_under_new_regions {
      write_file("office/history.txt", "{history_text}\n{line}")
      expect run_command("available office")
        == listing("2027-03-01", ["Salt", "  ALL | GB, US | ALL"])
    } else {
      expect run_command("record office --from 2027-03-02")
        == CommandResult { stdout: "2027-03-02 countries EU = CH AT DE FR HR IE\n" }
      expect run_command("available office") == listing(
        "2027-03-01",
        ["Salt", "  ALL | CH, GB, US | ALL"],
        notes: "{later_definition("countries EU", "2027-03-02")}\n",
      )
    }
  })
}

test "record's refusal shows every line whole, however long it is" with scenarios {
  var world = "countries WORLD = AT CH DE FR GB HR IE US"
  for number in 0..500 { world.add(" C{number}") }
  in_office(() => {
    write_file("office/regions.txt", "languages ALL = de en fr\n{world}\neditions ALL = ebook")
    expect run_command("record office --from 2021-01-01")
      == would_change("D2", "2021-05-01", "2021-01-01", [
        "2021-01-01 {world}",
        "2021-01-01 editions ALL = ebook",
        "2021-01-01 countries EU =",
        "2021-01-01 countries DACH =",
        "2021-01-01 editions PRINT =",
      ])
  })
}

test "record says when an edit was already recorded from a later date" with scenarios {
  expected = """
    Nothing was added.
    note: the last definition of countries EU applies only from 2027-03-01. To backdate it, edit history.txt

    """
  in_office(() => {
    add_ch_to_eu()
    expect run_command("record office").exit_code == 0
    expect run_command("record office --from 2027-02-01") == CommandResult { stdout: expected }
  })
}

test "record starts a history with all of today's list" with scenarios {
  expected = regions_text.lines().map(line => "2000-01-01 {line}").join("\n")
  in_office(Office { has_history: false, deals: "# No deals yet\n" }, () => {
    expect run_command("record office --from 2000-01-01") == report(0, expected)
    expect read_file("office/history.txt") == "{expected}\n"
  })
}

test "renaming a region defines the new name and retires the old one" with scenarios {
  in_office(Office { ..around_an_edit, regions: regions_text.replace("DACH", "ALPS") }, () => {
    expect run_command("record office --from 2027-01-09")
      == report(0, "2027-01-09 countries ALPS = AT CH DE\n2027-01-09 countries DACH =")
  })
}

test "record refuses a date before a region's last definition, even with no deals" with scenarios {
  in_office(Office { ..around_an_edit, deals: "# No deals yet\n" }, () => {
    add_ch_to_eu()
    expect run_command("record office --from 2020-01-31")
      == refusal("the history has a later definition of EU. Give a later --from")
  })
}

test "whatever fails, the history is the old one or the new one" with scenarios {
  in_office(() => {
    add_ch_to_eu()
    check_all_or_nothing("record office")
  })
}

test "a command beside record acts as if it ran before or after" with scenarios {
  other = each("record office --from 2027-04-01", "available office")
  in_office(() => {
    add_ch_to_eu()
    check_concurrent("record office", other)
  })
}
