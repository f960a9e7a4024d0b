import server/scenarios { CommandResult, run_command, write_file }
import /src/samples { deals_text, regions_text }
import ./helpers { around_an_edit, expanded_deals, in_office, report }

test "expand spells out each deal, whatever today's list says" with scenarios {
  in_office(() => {
    expect run_command("expand office") == CommandResult { stdout: expanded_deals }
    write_file("office/regions.txt", regions_text.replace("EU = AT DE", "EU = US"))
    expect run_command("expand office") == CommandResult { stdout: expanded_deals }
  })
}

test "a buyer can't send control codes to the terminal" with scenarios {
  in_office(() => {
    write_file("office/deals.txt", deals_text.replace("Cedar", "Ce\u{1b}\tdar"))
    expect run_command("expand office").stdout.contains("Ce\u{fffd}\u{fffd}dar")
  })
}

test "a definition applies from its first day, and exceptions may leave nothing" with scenarios {
  expected = """
    D1 | Salt | Ash | 2012-03-01 | 2012-06-01..2030-05-31 | exclusive | en | WORLD ex (AT, DE, FR, GB, US) | hardback, paperback
    D2 | Salt | Birk | 2020-02-01 | 2020-02-01.. | exclusive | de | FR, HR, IE | ALL
    D3 | Tides | Cedar | 2020-01-31 | 2020-02-01.. | non-exclusive | ALL ex (fr) | nothing | ebook
    """
  in_office(around_an_edit, () => { expect run_command("expand office") == report(0, expected) })
}
