import server/scenarios { CommandResult, run_command, write_file }
import ./helpers { Office, in_office }

// From 2026, mass-market counts as paperback.
const merged_editions = Office {
  history: """
    2000-01-01 languages ALL = de en es fr
    2000-01-01 countries WORLD = DE GB US
    2000-01-01 editions ALL = hardback paperback mass-market ebook
    2026-01-01 editions ALL = hardback paperback ebook
    """,
  regions: """
    languages ALL = de en es fr
    countries WORLD = DE GB US
    editions ALL = hardback paperback ebook
    """,
  deals: """
    A1 | Tides | Ash | 2020-01-01 | 2020-01-01.. | exclusive | en | WORLD | ALL ex (paperback)
    B1 | Tides | Cedar | 2020-01-01 | 2020-01-01.. | exclusive | de | WORLD | ALL
    C1 | Tides | Duna | 2026-01-01 | 2026-01-01.. | exclusive | es | WORLD | ALL ex (paperback)
    """,
}

const paperback_sale =
  "N1 | Tides | Birk | 2027-01-09 | 2027-02-01.. | exclusive | en | WORLD | paperback"

const advice = "no longer listed. Check any successor before you sell it"

test "available notes a dropped code that's held through ALL ex (…)" with scenarios {
  expected = """
    Available from 2027-01-09, as languages | countries | editions

    Tides
      en, es | WORLD | paperback
      fr | WORLD | ALL
      note: A1 holds mass-market, {advice}

    """
  in_office(merged_editions, () => {
    expect run_command("available office --on 2027-01-09") == CommandResult { stdout: expected }
  })
}

test "check notes a dropped code that's held or wanted through ALL ex (…)" with scenarios {
  older = "N2 | Tides | Ost | 2025-12-31 | 2027-02-01.. | exclusive | fr | WORLD | ALL ex (ebook)"
  expected = """
    N1 (Birk) for Tides: clear
      note: A1 holds mass-market, {advice}

    N2 (Ost) for Tides: clear
      note: N2 wants mass-market, {advice}
      note: A1 holds mass-market, {advice}

    """
  in_office(merged_editions, () => {
    write_file("office/offers.txt", "{paperback_sale}\n{older}")
    expect run_command("check office") == CommandResult { stdout: expected }
  })
}

test "clashes notes a dropped code that's held through ALL ex (…)" with scenarios {
  expected = """
    No clashes.
    note: Tides: A1 holds mass-market, no longer listed. Check any successor against N1

    """
  in_office(merged_editions, () => {
    write_file("office/deals.txt", "{merged_editions.deals}\n{paperback_sale}")
    expect run_command("clashes office") == CommandResult { stdout: expected }
  })
}

test "each field adds the dropped codes that it could clash over, if it leaves out a listed one"
    with scenarios {
  (signed, fields, held) = each(
    ("2000-06-01", "en | WORLD ex (US) | ALL ex (ebook)", "CS, YU, mass-market"),
    ("2000-06-01", "en | YU | ALL ex (ebook)", "YU, mass-market"),
    ("2000-06-01", "en | WORLD ex (US, YU) | ALL", "CS"),
    ("2000-06-01", "en | WORLD ex (YU) | ALL ex (ebook)", "mass-market"),
    ("2020-01-01", "en | WORLD ex (US) | ALL ex (ebook)", "mass-market"),
    ("2026-01-01", "en | WORLD ex (US), YU | ALL ex (ebook)", "YU"),
  )
  in_office(merged_editions, () => {
    write_file(
      "office/history.txt",
      "2000-01-01 countries WORLD = YU DE GB US CS\n"
        + merged_editions.history.replace("2000-01-01 countries", "2001-01-01 countries"),
    )
    write_file(
      "office/deals.txt",
      "A1 | Tides | Ash | {signed} | 2026-01-01.. | exclusive | {fields}",
    )
    expect run_command("available office").stdout.contains("  note: A1 holds {held}, {advice}\n")
  })
}
