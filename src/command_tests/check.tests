import server/scenarios { run_command, write_file }
import ./helpers { at_the_fair, check, in_office, near_titles, refusal, report }

const clear_offer =
  "N1 | The Salt Road | Nord | 2027-01-09 | 2027-02-01.. | exclusive | fr | EU | ALL"

test "offers are clear if they share no day or no right, or if neither side is exclusive"
    with scenarios {
  offers = """
    # Offers from the fair
    N1 | The Salt Road | Nord | 2027-01-09 | 2029-01-01.. | exclusive | de | WORLD | ALL
    N2 | the salt  road | Ost | 2027-01-09 | 2027-02-01..2029-12-31 | exclusive | es | WORLD | ALL
    N3 | The Salt Road | Sud | 2027-01-09 | 2027-02-01..2031-01-31 | exclusive | en | HR | PRINT
    N4 | The Salt Road | Loud | 2027-01-09 | 2027-02-01..2031-01-31 | non-exclusive | en | US | audio
    N5 | The Salt Road | Murmur | 2027-01-09 | 2027-02-01..2031-01-31 | non-exclusive | en | WORLD | audio
    """
  expected = """
    N1 (Nord) for The Salt Road: clear

    N2 (Ost) for the salt  road: clear

    N3 (Sud) for The Salt Road: clear

    N4 (Loud) for The Salt Road: clear

    N5 (Murmur) for The Salt Road: clear
    """
  in_office(at_the_fair, () => { expect check(offers) == report(0, expected) })
}

test "any verdict but clear exits with 1" with scenarios {
  (title, rights, verdict) = each(
    ("The Salt Road", "de, en | US | audio", "blocked"),
    ("The Slat Road", "de, en | US | audio", "unknown title"),
    ("The Salt Road", "en | US | audio", "contested"),
  )
  in_office(at_the_fair, () => {
    done = check("N1 | {title} | Nord | 2027-01-09 | 2027-02-01.. | exclusive | {rights}")
    expect done.exit_code == 1 and done.stdout.starts_with("N1 (Nord) for {title}: {verdict}\n")
  })
}

test "whatever meets an offer gets a line, with all the rights that they could clash over"
    with scenarios {
  offers = """
    N1 | The Salt Road | Loud | 2027-01-09 | 2030-02-28..2035-12-31 | exclusive | en | WORLD ex (US) | audio
    N2 | The Slat Road | Ost | 2027-01-09 | 2027-02-01.. | exclusive | it | WORLD | ALL
    N3 | The Slat Road | Sud | 2027-01-09 | 2027-02-01.. | non-exclusive | it | CH | ebook
    N4 | The Salt Road | West | 2027-01-09 | 2027-02-01.. | exclusive | it | WORLD | ALL
    """
  expected = """
    N1 (Loud) for The Salt Road: contested
      S5 (Earshot, 2025-03-01..2030-02-28) shares en | WORLD ex (US) | audio

    N2 (Ost) for The Slat Road: unknown title
      N3 (Sud, 2027-02-01..) wants it | CH | ebook

    N3 (Sud) for The Slat Road: unknown title
      N2 (Ost, 2027-02-01..) wants it | CH | ebook

    N4 (West) for The Salt Road: clear
    """
  in_office(at_the_fair, () => { expect check(offers) == report(1, expected) })
}

test "a blocked offer is told what's free and when it could start, and still wants its rights"
    with scenarios {
  offers = """
    N1 | The Salt Road | Nord | 2027-01-09 | 2028-01-01..2035-12-31 | exclusive | de, fr | DACH | PRINT
    N2 | The Salt Road | Ost | 2027-01-09 | 2030-01-01.. | exclusive | fr | CH, FR | hardback
    """
  expected = """
    N1 (Nord) for The Salt Road: blocked
      S2 (Birkenhaus, 2019-01-01..2028-12-31) holds de | DACH | PRINT
      N2 (Ost, 2030-01-01..) wants fr | CH | hardback
      free: fr | DACH | PRINT
      unblocked if it starts on 2029-01-01

    N2 (Ost) for The Salt Road: contested
      N1 (Nord, 2028-01-01..2035-12-31) wants fr | CH | hardback
    """
  in_office(at_the_fair, () => { expect check(offers) == report(1, expected) })
}

test "an offer is unblocked the day after its last holder ends, if it runs that long"
    with scenarios {
  offers = """
    N1 | The Salt Road | Club | 2027-01-09 | 2028-12-31..2028-12-31 | non-exclusive | de | DE | hardback
    N2 | The Salt Road | Ost | 2027-01-09 | 2027-02-01..2040-12-31 | exclusive | de, es | US | ebook
    N3 | The Salt Road | Sud | 2027-01-09 | 2027-02-01.. | exclusive | en | GB | PRINT
    N4 | The Salt Road | West | 2027-01-09 | 2027-02-01..2032-06-01 | exclusive | en | EU | paperback
    """
  expected = """
    N1 (Club) for The Salt Road: blocked
      S2 (Birkenhaus, 2019-01-01..2028-12-31) holds de | DE | hardback
      nothing is free

    N2 (Ost) for The Salt Road: blocked
      S2 (Birkenhaus, 2019-01-01..2028-12-31) holds de | US | ebook
      S4 (Duna, 2030-01-01..2036-02-28) holds es | US | ebook
      nothing is free
      unblocked if it starts on 2036-02-29

    N3 (Sud) for The Salt Road: blocked
      S1 (Ashgrove, 2012-06-01..2032-05-31) holds en | GB | PRINT
      S3 (Cedar, 2021-09-01..) holds en | GB | hardback
      nothing is free

    N4 (West) for The Salt Road: blocked
      S1 (Ashgrove, 2012-06-01..2032-05-31) holds en | EU ex (HR) | paperback
      free: en | HR | paperback
      unblocked if it starts on 2032-06-01
    """
  in_office(at_the_fair, () => { expect check(offers) == report(1, expected) })
}

test "a right that's only shared is free, and no day comes after 9999-12-31" with scenarios {
  (last, advice) =
    each(("9999-12-30", "\n  unblocked if it starts on 9999-12-31"), ("9999-12-31", ""))
  deals = """
    S1 | Salt | Ash | 2020-01-01 | 2020-01-01.. | non-exclusive | ALL | WORLD | audio
    S2 | Salt | Birk | 2020-01-01 | 2020-01-01..{last} | exclusive | de | DACH | PRINT
    """
  expected = """
    N1 (Nord) for Salt: blocked
      S1 (Ash, 2020-01-01..) shares de, fr | WORLD | audio
      S2 (Birk, 2020-01-01..{last}) holds de | DACH | PRINT
      free: de | WORLD ex (DACH) | PRINT
      free: de | WORLD | audio, ebook
      free: fr | WORLD | ALL{advice}
    """
  in_office(at_the_fair, () => {
    write_file("office/deals.txt", deals)
    expect check("N1 | Salt | Nord | 2027-01-09 | 2027-02-01.. | exclusive | de, fr | WORLD | ALL")
      == report(1, expected)
  })
}

test "an offer for a new book is contested or clear" with scenarios {
  titles =
    "# Spring list\nThe Glass Orchard\n\nthe salt  road\n  Ash and Amber  \nTHE GLASS ORCHARD\n"
  offers = """
    N1 | the glass orchard | Nord | 2027-01-09 | 2027-06-01..2034-05-31 | exclusive | de | WORLD | ALL
    N2 | Ash and Amber | Ost | 2027-01-09 | 2027-06-01.. | exclusive | fr | CH, FR | PRINT
    N3 | Ash and Amber | Sud | 2027-01-09 | 2028-01-01..2030-12-31 | non-exclusive | fr | DACH | hardback
    N4 | The Grass Orchard | West | 2027-01-09 | 2027-06-01.. | exclusive | it | WORLD | ALL
    N5 | The Salt Road | West | 2027-01-09 | 2028-01-01.. | exclusive | de | DE | ebook
    """
  expected = """
    N1 (Nord) for the glass orchard: clear

    N2 (Ost) for Ash and Amber: contested
      N3 (Sud, 2028-01-01..2030-12-31) wants fr | CH | hardback

    N3 (Sud) for Ash and Amber: contested
      N2 (Ost, 2027-06-01..) wants fr | CH | hardback

    N4 (West) for The Grass Orchard: unknown title

    N5 (West) for The Salt Road: blocked
      S2 (Birkenhaus, 2019-01-01..2028-12-31) holds de | DE | ebook
      nothing is free
      unblocked if it starts on 2029-01-01
    """
  in_office(at_the_fair, () => {
    write_file("office/books.txt", titles)
    expect check(offers) == report(1, expected)
  })
}

test "a file with no offers says so" with scenarios {
  in_office(at_the_fair, () => {
    expect check(each("", "# None yet\n\n")) == report(0, "No offers.")
  })
}

test "a missing file or a bad line is refused by name" with scenarios {
  in_office(at_the_fair, () => {
    expect run_command("check office") == refusal("\"office/offers.txt\": no such file or folder")
    expect check("{clear_offer}\nN2 | Salt")
      == refusal("offers.txt:2: expected 9 fields, but found 2")
    expect check(clear_offer.replace("EU", "UE"))
      == refusal("offers.txt:1: countries: the history doesn't say what UE meant on 2027-01-09")

    write_file("office/books.txt", "The Glass Orchard\nAsh and Amber | Nord")
    expect check(each("", clear_offer)) == refusal("books.txt:2: a title can't have a | in it")

    write_file("office/deals.txt", "S1 | Salt")
    expect check(clear_offer) == refusal("deals.txt:1: expected 9 fields, but found 2")
  })
}

test "an ID can't be used twice among the deals and offers" with scenarios {
  reused = "S4 | The Salt Road | Ost | 2027-01-09 | 2027-02-01.. | exclusive | it | WORLD | ALL"
  in_office(at_the_fair, () => {
    expect check("{clear_offer}\n{reused}") == refusal("both a deal and an offer have the ID S4")
    expect check("{clear_offer}\n{clear_offer}") == refusal("offers.txt:2: the ID N1 is used twice")
  })
}

test "near titles are refused, among deals, offers or both" with scenarios {
  terms = "Nord | 2027-01-09 | 2027-02-01.. | exclusive | de | WORLD | ALL"
  pair = "N1 | L'Été | {terms}\nN2 | L'Ete | {terms}"
  in_office(at_the_fair, () => {
    expect check("N1 | The Salt Road! | {terms}")
      == near_titles(["\"The Salt Road\" (S1), \"The Salt Road!\" (N1)"])
    expect check(pair) == near_titles(["\"L'Été\" (N1), \"L'Ete\" (N2)"])

    write_file("office/deals.txt", pair)
    expect check("") == near_titles(["\"L'Été\" (N1), \"L'Ete\" (N2)"])
  })
}

test "a near title in books.txt never makes an offer clear" with scenarios {
  terms = "Nord | 2027-01-09 | 2027-02-01.. | exclusive | de | WORLD | ALL"
  in_office(at_the_fair, () => {
    write_file("office/books.txt", "The Salt Road!\nL'Été")
    expect check("N1 | The Salt Road! | {terms}")
      == near_titles(["\"The Salt Road\" (S1), \"The Salt Road!\" (N1)"])
    expect check("N1 | L'Ete | {terms}") == report(1, "N1 (Nord) for L'Ete: unknown title")
    expect check(clear_offer) == report(0, "N1 (Nord) for The Salt Road: clear")
  })
}

test "edits to today's list have to be recorded first" with scenarios {
  (edited, name) = each(
    (at_the_fair.regions.replace("EU = AT", "EU = AT CH"), "EU"),
    ("{at_the_fair.regions}\ncountries ISLES = GB IE", "ISLES"),
  )
  message = "run `rights record` first, since offers would miss the edits to {name}"
  offer = clear_offer.replace("EU", name)
  in_office(at_the_fair, () => {
    write_file("office/regions.txt", edited)
    expect check("") == refusal(message)
    expect check(offer) == refusal(message)
    expect run_command("record office --from 2027-01-09").exit_code == 0
    expect check(offer) == report(0, "N1 (Nord) for The Salt Road: clear")
  })
}

test "no other command reads offers" with scenarios {
  command = each("available", "clashes", "expand", "compare", "record")
  in_office(at_the_fair, () => {
    before = run_command("{command} office")
    write_file("office/offers.txt", each("not an offer", clear_offer.replace("fr", "de")))
    expect run_command("{command} office") == before
  })
}
