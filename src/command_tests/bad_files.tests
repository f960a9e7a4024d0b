import server/scenarios { run_command, write_file }
import /src/samples { deals_text, history_text, regions_text }
import ./helpers { in_office, refusal }

test "a bad line or a missing file stops the report" with scenarios {
  in_office(() => {
    write_file("office/deals.txt", "{deals_text}\nD4 | Salt")
    expect run_command("expand office") == refusal("deals.txt:4: expected 9 fields, but found 2")

    expect run_command("expand elsewhere")
      == refusal("\"elsewhere/history.txt\": no such file or folder")
  })
}

test "a file whose lines end some other way isn't taken for one comment" with scenarios {
  ending = each("\r", "\u{2028}")
  (name, text, command) = each(
    ("deals.txt", deals_text, "clashes"),
    ("deals.txt", deals_text, "available"),
    ("deals.txt", deals_text, "record"),
    ("history.txt", history_text, "record"),
    ("regions.txt", regions_text, "available"),
  )
  message = "the comment has a line break in it. End each line with LF or CR LF"
  in_office(() => {
    write_file("office/{name}", "# A heading\n{text}\n".replace("\n", ending))
    expect run_command("{command} office") == refusal("{name}:1: {message}")
  })
}
