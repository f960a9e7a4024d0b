import server/scenarios { CommandResult, run_command, write_file }
import ./helpers { around_an_edit, in_office, report }

test "compare shows what the old reader gets wrong in affected deals" with scenarios {
  expected = """
    D1: EU changed after signing. The old reader misses the countries HR and adds the countries GB.
    D3: EU changed after signing. The old reader misses the countries GB.
    Unaffected and the same: 1. Affected by region changes: 2. Disagreements: 0.

    """
  in_office(() => {
    expect run_command("compare office") == CommandResult { stdout: expected }
  })
}

test "compare exits with 1 if the readers disagree about an unaffected deal" with scenarios {
  // Python has no year 0.
  expected = """
    D: DISAGREEMENT. The old reader refuses it ('0000-01-01' isn't a date).
    Unaffected and the same: 0. Affected by region changes: 0. Disagreements: 1.

    """
  in_office(() => {
    write_file(
      "office/deals.txt",
      "D | T | B | 2021-01-01 | 0000-01-01.. | exclusive | en | EU | ALL",
    )
    expect run_command("compare office") == CommandResult { exit_code: 1, stdout: expected }
  })
}

test "compare names an affected deal even if the old reader still agrees" with scenarios {
  expected = """
    D1: EU changed after signing. The old reader misses the countries HR and adds the countries GB.
    D3: EU changed after signing. The old reader still agrees.
    Unaffected and the same: 1. Affected by region changes: 2. Disagreements: 0.
    """
  in_office(around_an_edit, () => { expect run_command("compare office") == report(0, expected) })
}
