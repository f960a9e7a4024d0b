import server/scenarios { CommandResult, run_command, write_file }
import /src/samples { deals_text, regions_text }
import ./helpers {
  add_ch_to_eu, clash_over, in_office, refusal, unrecorded_editions, write_rival_deals,
}

test "clashes names a right and a day for each pair in one book" with scenarios {
  ending = "Dune | 2022-01-01 | 2022-02-01.. | exclusive | ALL | CH, US | paperback"
  expected = """
    Salt: D1 (Ash) and D4 (Dune) both hold en | CH | paperback on 2022-02-01
    Salt: D2 (Birke) and D4 (Dune) both hold de | CH | paperback on 2022-02-01

    """
  in_office(() => {
    write_file("office/deals.txt", "{deals_text}\nD4 | Tides | {ending}")
    expect run_command("clashes office") == CommandResult { stdout: "No clashes.\n" }
    write_file("office/deals.txt", "{deals_text}\nD4 | salt | {ending}")
    expect run_command("clashes office") == CommandResult { exit_code: 1, stdout: expected }
  })
}

test "deals clash over a new code, whether or not it's recorded" with scenarios {
  in_office(() => {
    write_rival_deals("ALL ex (PRINT)", "ALL ex (ebook)")
    expect run_command("clashes office") == CommandResult { stdout: "No clashes.\n" }
    write_file("office/regions.txt", regions_text.replace("ebook", "ebook film"))
    expect run_command("clashes office") == clash_over("film", unrecorded_editions)
    expect run_command("record office").exit_code == 0
    expect run_command("clashes office") == clash_over("film")
  })
}

test "clashes says when it has left out edits that aren't recorded" with scenarios {
  expected = """
    No clashes.
    note: no deal follows the edits to EU until you run `rights record`

    """
  in_office(() => {
    add_ch_to_eu()
    expect run_command("clashes office") == CommandResult { stdout: expected }
  })
}

test "clashes stops if today's list can't be read" with scenarios {
  in_office(() => {
    write_file("office/regions.txt", "{regions_text}\nfilm")
    expect run_command("clashes office") == refusal("regions.txt:7: expected `KIND NAME = CODES`")
  })
}
