import server/scenarios { CommandResult, run_command, write_file }
import /src/samples { deals_text, regions_text }
import ./helpers { expanded_deals, in_office }

test "expand spells out each deal, whatever today's list says" with scenarios {
  in_office(() => {
    expect run_command("expand office") == CommandResult { stdout: expanded_deals }
    write_file("office/regions.txt", regions_text.replace("EU = AT DE", "EU = US"))
    expect run_command("expand office") == CommandResult { stdout: expanded_deals }
  })
}

test "a buyer can't send control codes to the terminal" with scenarios {
  in_office(() => {
    write_file("office/deals.txt", deals_text.replace("Cedar", "Ce\u{1b}\tdar"))
    expect run_command("expand office").stdout.contains("Ce\u{fffd}\u{fffd}dar")
  })
}
