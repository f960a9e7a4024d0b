// What each command does about the codes that have left today's list.
import server/scenarios { CommandResult, read_file, run_command, write_file }
import /src/samples { deals_text, history_text, regions_text }
import ./helpers {
  Office, at_the_fair, check, clash_over, in_office, listing, report, unrecorded_editions,
  would_change, write_rival_deals,
}

const advice = "no longer listed. Check any successor before you sell it"

test "available points out a sold code that has left today's list" with scenarios {
  in_office(() => {
    write_file("office/regions.txt", regions_text.replace("paperback", "softback"))
    expect run_command("available office").stdout.contains(
      "  note: D1 holds paperback, no longer listed. Check any successor before you sell it\n"
    )
  })
}

// In 2025, GB was renamed UK, and print was split into hardback and paperback.
fn write_renamed_codes() {
  write_file(
    "office/history.txt",
    """
      2000-01-01 languages ALL = de en fr
      2000-01-01 countries WORLD = DE FR GB HR US
      2000-01-01 countries EU = DE FR GB
      2000-01-01 editions ALL = print ebook
      2025-01-01 countries WORLD = DE FR UK HR US
      2025-01-01 countries EU = DE FR UK
      2025-01-01 editions ALL = hardback paperback ebook
      """,
  )
  write_file(
    "office/regions.txt",
    """
      languages ALL = de en fr
      countries WORLD = DE FR UK HR US
      countries EU = DE FR UK
      editions ALL = hardback paperback ebook
      """,
  )
}

test "available points out an unsold code that has left today's list" with scenarios {
  in_office(() => {
    write_renamed_codes()
    write_file(
      "office/deals.txt",
      """
        B1 | Tides | Ash | 2020-01-01 | 2020-01-01.. | exclusive | en | WORLD ex (GB) | ALL
        B2 | Tides | Birk | 2020-01-01 | 2020-01-01..2027-01-08 | exclusive | de | WORLD ex (GB) | ALL
        B3 | Tides | Cedar | 2020-01-01 | 2020-01-01.. | non-exclusive | fr | WORLD ex (GB) | ALL
        """,
    )
    expect run_command("available office --on 2027-01-09") == listing("2027-01-09", [
      "Tides",
      "  de, fr | WORLD | ALL",
      "  note: B1 leaves out GB, no longer listed. Check whether a successor is still for sale",
      "  note: B3 is non-exclusive, and runs 2020-01-01..",
    ])
    expect run_command("clashes office") == CommandResult { stdout: "No clashes.\n" }
  })
}

test "the codes that a deal leaves out share a note, after the one for those it holds"
    with scenarios {
  in_office(() => {
    write_renamed_codes()
    write_file(
      "office/deals.txt",
      """
        S1 | Salt | Ash | 2020-01-01 | 2020-01-01..2027-01-09 | exclusive | en | WORLD ex (EU ex (DE, FR)) | ALL ex (print)
        S2 | Salt | Birk | 2020-01-01 | 2020-01-01.. | exclusive | de | GB | ALL ex (print)
        S3 | Salt | Cedar | 2020-01-01 | 2020-01-01.. | exclusive | fr | EU ex (DE, FR, GB), WORLD | ALL
        """,
    )
    expect run_command("available office --on 2027-01-09") == listing("2027-01-09", [
      "Salt",
      "  de | WORLD | ALL",
      "  note: S1 leaves out GB, print, no longer listed. Check whether a successor is still for sale",
      "  note: S2 holds GB, no longer listed. Check any successor before you sell it",
      "  note: S2 leaves out print, no longer listed. Check whether a successor is still for sale",
    ])
  })
}

fn both_hold(edition: Str) -> Text {
  """
    note: Salt: D1 holds {edition}, no longer listed. Check any successor against D2
    note: Salt: D2 holds {edition}, no longer listed. Check any successor against D1

    """
}

test "deals still clash over a code that has been dropped" with scenarios {
  in_office(() => {
    write_rival_deals("ALL ex (PRINT)", "ALL ex (PRINT)")
    write_file("office/regions.txt", regions_text.replace(" ebook", ""))
    expect run_command("clashes office")
      == clash_over("ebook", unrecorded_editions + both_hold("ebook"))
    expect run_command("record office").exit_code == 0
    expect run_command("clashes office") == clash_over("ebook", both_hold("ebook"))
  })
}

// Paperbacks were dropped in 2015, between the signing of the two deals.
fn write_deals_around_a_drop(later_editions: Str) {
  write_file("office/regions.txt", regions_text.replace(" paperback", ""))
  write_file(
    "office/history.txt",
    """
      {history_text}
      2015-01-01 editions ALL = hardback ebook
      2015-01-01 editions PRINT = hardback
      """,
  )
  write_file(
    "office/deals.txt",
    """
      D1 | Salt | B | 2010-01-01 | 2010-01-01.. | exclusive | en | GB | PRINT
      D2 | Salt | B | 2021-01-01 | 2021-01-01.. | exclusive | en | GB | {later_editions}
      """,
  )
}

const paperback_note =
  "note: Salt: D1 holds paperback, no longer listed. Check any successor against D2\n"

test "ALL doesn't clash over a code that was dropped before signing" with scenarios {
  in_office(() => {
    write_deals_around_a_drop("ALL ex (PRINT)")
    expect run_command("clashes office")
      == CommandResult { stdout: "No clashes.\n{paperback_note}" }
  })
}

test "a deal that names a dropped code still clashes over it" with scenarios {
  in_office(() => {
    write_deals_around_a_drop("ALL ex (PRINT), paperback")
    expect run_command("clashes office") == clash_over("paperback", both_hold("paperback"))
  })
}

test "clashes says when a sold code's successor may have been sold again" with scenarios {
  terms = "Salt | B | 2027-03-01 | 2027-03-01.. | exclusive | en | CH | softback"
  expected = """
    No clashes.
    note: Salt: D1 holds paperback, no longer listed. Check any successor against D4

    """
  in_office(() => {
    write_file("office/regions.txt", regions_text.replace("paperback", "softback"))
    expect run_command("record office").exit_code == 0
    write_file("office/deals.txt", "{deals_text}\nD4 | {terms}")
    expect run_command("clashes office") == CommandResult { stdout: expected }
  })
}

// From 2026, GB is called UK.
fn rename_gb() {
  world = "countries WORLD = AT AU CH DE FR HR IE JP UK US"
  write_file("office/history.txt", "{at_the_fair.history}\n2026-01-01 {world}")
  write_file("office/regions.txt", at_the_fair.regions.replace("GB HR IE JP", "HR IE JP UK"))
}

test "offers meet over a dropped code only if each names it or was signed while it was listed"
    with scenarios {
  wants_gb = "\n  note: N2 wants GB, no longer listed. Check any successor before you sell it"
  (signed, countries, shared, note) = each(
    ("2027-01-09", "WORLD", "DACH", ""),
    ("2025-12-31", "WORLD", "DACH, GB", ""),
    ("2027-01-09", "WORLD, GB", "DACH, GB", ""),
    ("2027-01-09", "GB, US", "GB", wants_gb),
  )
  offers = """
    N1 | The Salt Road | Nord | 2027-01-09 | 2040-01-01.. | exclusive | fr | GB, DACH | ALL
    N2 | The Salt Road | Ost | {signed} | 2040-01-01.. | exclusive | fr | {countries} | ALL
    """
  expected = """
    N1 (Nord) for The Salt Road: contested
      N2 (Ost, 2040-01-01..) wants fr | {shared} | ALL
      note: N1 wants GB, no longer listed. Check any successor before you sell it
      note: S3 holds GB, no longer listed. Check any successor before you sell it

    N2 (Ost) for The Salt Road: contested
      N1 (Nord, 2040-01-01..) wants fr | {shared} | ALL{note}
      note: S3 holds GB, no longer listed. Check any successor before you sell it
    """
  in_office(at_the_fair, () => {
    rename_gb()
    expect check(offers) == report(1, expected)
  })
}

test "WORLD ex (…) blocks an offer for a dropped code only if it was signed before the drop"
    with scenarios {
  deals = """
    S1 | Salt | Ash | 2026-01-01 | 2026-01-01.. | exclusive | en | WORLD ex (US) | ALL
    S2 | Salt | Birk | 2025-12-31 | 2026-01-01.. | exclusive | de | WORLD ex (US) | ALL
    """
  offers = """
    N1 | Salt | Nord | 2027-01-09 | 2027-02-01.. | exclusive | en | GB | ALL
    N2 | Salt | Ost | 2027-01-09 | 2027-02-01.. | exclusive | de | GB, US | ALL
    """
  expected = """
    N1 (Nord) for Salt: clear
      note: N1 wants GB, {advice}
      note: S2 holds GB, {advice}

    N2 (Ost) for Salt: blocked
      S2 (Birk, 2026-01-01..) holds de | GB | ALL
      free: de | US | ALL
      note: N2 wants GB, {advice}
      note: S2 holds GB, {advice}
    """
  in_office(Office { ..at_the_fair, deals }, () => {
    rename_gb()
    expect check(offers) == report(1, expected)
  })
}

test "an offer gets the notes on each exclusive deal that shares a day with it" with scenarios {
  deals = """
    S1 | The Salt Road | Ashgrove | 2012-03-01 | 2012-06-01..2032-05-31 | exclusive | en | EU | PRINT
    B1 | The Salt Road | Cedar | 2021-04-20 | 2021-09-01..2029-12-31 | exclusive | ja | WORLD ex (GB) | ALL
    """
  offers = """
    N1 | The Salt Road | Nord | 2027-01-09 | 2027-02-01..2031-01-31 | exclusive | en | UK | hardback
    N2 | The Salt Road | Ost | 2027-01-09 | 2030-01-01..2031-01-31 | exclusive | en | GB, IE, US | paperback
    N3 | The Salt Road | Sud | 2027-01-09 | 2032-06-01.. | exclusive | en | WORLD | ALL
    """
  expected = """
    N1 (Nord) for The Salt Road: clear
      note: S1 holds GB, no longer listed. Check any successor before you sell it
      note: B1 leaves out GB, no longer listed. Check whether a successor is still for sale

    N2 (Ost) for The Salt Road: blocked
      S1 (Ashgrove, 2012-06-01..2032-05-31) holds en | IE, GB | paperback
      free: en | US | paperback
      note: N2 wants GB, no longer listed. Check any successor before you sell it
      note: S1 holds GB, no longer listed. Check any successor before you sell it

    N3 (Sud) for The Salt Road: clear
    """
  in_office(at_the_fair, () => {
    rename_gb()
    write_file("office/deals.txt", deals)
    expect check(offers) == report(1, expected)
  })
}

test "notes are those that available would give on the offer's days, and leave it clear"
    with scenarios {
  deals = """
    S1 | SALT | Ash | 2020-01-01 | 2020-01-01..2026-06-01 | exclusive | en | GB | ALL
    S2 | Salt | Birk | 2026-01-01 | 2026-01-01.. | exclusive | de | WORLD | ALL
    S3 | Salt | Cedar | 2020-01-01 | 2020-01-01.. | non-exclusive | es | GB | ALL
    T1 | Tides | Duna | 2020-01-01 | 2020-01-01.. | exclusive | fr | GB | ALL
    """
  expected = """
    N1 (Nord) for Salt: clear
      note: S1 holds GB, no longer listed. Check any successor before you sell it
    """
  in_office(at_the_fair, () => {
    rename_gb()
    write_file("office/deals.txt", deals)
    expect check("N1 | Salt | Nord | 2026-05-01 | 2026-06-01.. | exclusive | fr | UK | ALL")
      == report(0, expected)
  })
}

test "an offer is told of the dropped codes that it wants, whatever its terms and verdict"
    with scenarios {
  deals = "S1 | Salt | Ash | 2026-01-01 | 2026-01-01.. | exclusive | en | WORLD | ALL"
  offers = """
    N1 | Salt | Nord | 2027-01-09 | 2027-06-01.. | exclusive | en | GB | ALL
    N2 | Salt | Ost | 2019-05-01 | 2019-06-01..2020-05-31 | non-exclusive | fr | EU | ALL
    N3 | Slat | Sud | 2027-01-09 | 2027-06-01.. | exclusive | de | WORLD ex (WORLD ex (GB)) | ALL
    N4 | Salt | West | 2019-05-01 | 2027-06-01.. | exclusive | it | EU ex (GB) | ALL
    """
  expected = """
    N1 (Nord) for Salt: clear
      note: N1 wants GB, no longer listed. Check any successor before you sell it

    N2 (Ost) for Salt: clear
      note: N2 wants GB, no longer listed. Check any successor before you sell it

    N3 (Sud) for Slat: unknown title
      note: N3 wants GB, no longer listed. Check any successor before you sell it

    N4 (West) for Salt: clear
    """
  in_office(at_the_fair, () => {
    rename_gb()
    write_file("office/deals.txt", deals)
    expect check(offers) == report(1, expected)
  })
}

test "an offer for a new book is told of a dropped code, and is still clear" with scenarios {
  offers = """
    N1 | The Glass Orchard | Nord | 2027-01-09 | 2027-06-01.. | non-exclusive | en | GB, US | audio
    N2 | The Glass Orchard | Ost | 2027-01-09 | 2027-06-01.. | exclusive | de | WORLD ex (GB) | ALL
    N3 | The Glass Orchard | Sud | 2019-05-01 | 2027-06-01.. | exclusive | fr | EU | ALL
    """
  expected = """
    N1 (Nord) for The Glass Orchard: clear
      note: N1 wants GB, no longer listed. Check any successor before you sell it

    N2 (Ost) for The Glass Orchard: clear

    N3 (Sud) for The Glass Orchard: clear
      note: N3 wants GB, no longer listed. Check any successor before you sell it
    """
  in_office(at_the_fair, () => {
    rename_gb()
    write_file("office/deals.txt", "")
    write_file("office/books.txt", "The Glass Orchard\n")
    expect check(offers) == report(0, expected)
  })
}

test "record won't take a code from a deal for ALL, and a later date keeps the clash"
    with scenarios {
  lists: List<Text> = [
    "languages ALL = de en fr",
    "countries WORLD = DE FR GB US",
    "editions ALL = print ebook audio",
  ]
  history = lists.map(list => "2000-01-01 {list}\n").join("")
  clash = """
    Tides: A1 (Ash) and A2 (Birk) both hold en | DE | audio on 2027-02-01
    note: Tides: A1 holds audio, no longer listed. Check any successor against A2
    note: Tides: A2 holds audio, no longer listed. Check any successor against A1

    """
  in_office(() => {
    write_file("office/history.txt", history)
    write_file("office/regions.txt", lists.join("\n").replace(" audio", ""))
    write_file(
      "office/deals.txt",
      """
        A1 | Tides | Ash | 2020-01-01 | 2020-01-01.. | exclusive | en | WORLD | ALL ex (print)
        A2 | Tides | Birk | 2027-01-09 | 2027-02-01.. | exclusive | en | WORLD | ALL ex (ebook)
        """,
    )
    expect run_command("record office --from 2027-01-09")
      == would_change("A2", "2027-01-09", "2027-01-09", ["2027-01-09 editions ALL = print ebook"])
    expect read_file("office/history.txt") == history

    expect run_command("record office --from 2027-01-10")
      == CommandResult { stdout: "2027-01-10 editions ALL = print ebook\n" }
    expect run_command("clashes office") == CommandResult { exit_code: 1, stdout: clash }
  })
}

// From 2026, mass-market counts as paperback.
const merged_editions = Office {
  history: """
    2000-01-01 languages ALL = de en es fr
    2000-01-01 countries WORLD = DE GB US
    2000-01-01 editions ALL = hardback paperback mass-market ebook
    2026-01-01 editions ALL = hardback paperback ebook
    """,
  regions: """
    languages ALL = de en es fr
    countries WORLD = DE GB US
    editions ALL = hardback paperback ebook
    """,
  deals: """
    A1 | Tides | Ash | 2020-01-01 | 2020-01-01.. | exclusive | en | WORLD | ALL ex (paperback)
    B1 | Tides | Cedar | 2020-01-01 | 2020-01-01.. | exclusive | de | WORLD | ALL
    C1 | Tides | Duna | 2026-01-01 | 2026-01-01.. | exclusive | es | WORLD | ALL ex (paperback)
    """,
}

const paperback_sale =
  "N1 | Tides | Birk | 2027-01-09 | 2027-02-01.. | exclusive | en | WORLD | paperback"

test "available notes a dropped code that's held through ALL ex (…)" with scenarios {
  expected = """
    Available from 2027-01-09, as languages | countries | editions

    Tides
      en, es | WORLD | paperback
      fr | WORLD | ALL
      note: A1 holds mass-market, {advice}

    """
  in_office(merged_editions, () => {
    expect run_command("available office --on 2027-01-09") == CommandResult { stdout: expected }
  })
}

test "check notes a dropped code that's held or wanted through ALL ex (…)" with scenarios {
  older = "N2 | Tides | Ost | 2025-12-31 | 2027-02-01.. | exclusive | fr | WORLD | ALL ex (ebook)"
  expected = """
    N1 (Birk) for Tides: clear
      note: A1 holds mass-market, {advice}

    N2 (Ost) for Tides: clear
      note: N2 wants mass-market, {advice}
      note: A1 holds mass-market, {advice}

    """
  in_office(merged_editions, () => {
    write_file("office/offers.txt", "{paperback_sale}\n{older}")
    expect run_command("check office") == CommandResult { stdout: expected }
  })
}

test "clashes notes a dropped code that's held through ALL ex (…)" with scenarios {
  expected = """
    No clashes.
    note: Tides: A1 holds mass-market, no longer listed. Check any successor against N1

    """
  in_office(merged_editions, () => {
    write_file("office/deals.txt", "{merged_editions.deals}\n{paperback_sale}")
    expect run_command("clashes office") == CommandResult { stdout: expected }
  })
}

test "each field adds the dropped codes that it could clash over, if it leaves out a listed one"
    with scenarios {
  (signed, fields, held) = each(
    ("2000-06-01", "en | WORLD ex (US) | ALL ex (ebook)", "CS, YU, mass-market"),
    ("2000-06-01", "en | YU | ALL ex (ebook)", "YU, mass-market"),
    ("2000-06-01", "en | WORLD ex (US, YU) | ALL", "CS"),
    ("2000-06-01", "en | WORLD ex (YU) | ALL ex (ebook)", "mass-market"),
    ("2020-01-01", "en | WORLD ex (US) | ALL ex (ebook)", "mass-market"),
    ("2026-01-01", "en | WORLD ex (US), YU | ALL ex (ebook)", "YU"),
  )
  in_office(merged_editions, () => {
    write_file(
      "office/history.txt",
      "2000-01-01 countries WORLD = YU DE GB US CS\n"
        + merged_editions.history.replace("2000-01-01 countries", "2001-01-01 countries"),
    )
    write_file(
      "office/deals.txt",
      "A1 | Tides | Ash | {signed} | 2026-01-01.. | exclusive | {fields}",
    )
    expect run_command("available office").stdout.contains("  note: A1 holds {held}, {advice}\n")
  })
}
