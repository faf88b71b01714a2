// Choosing a ledger, and keeping it whole through damage, crashes and two runs at once.
import server/scenarios {
  CommandResult, check_all_or_nothing, check_concurrent, read_file, run_command, write_file,
}
import /src/main { with_tool }
import ./nights { friday, friday_sheet }

test "each ledger has its own nights" with scenarios {
  with_tool(() => {
    expect run_command("close saturday").exit_code == 0
    expect run_command("close friday --ledger bar.json") == CommandResult { stdout: friday_sheet }
  })
}

test "each ledger has its own payrolls" with scenarios {
  with_tool(() => {
    expect run_command("close friday --ledger bar.json").exit_code == 0
    for command in ["payroll", "pay", "unpay"] {
      expect run_command("{command} 2027-01-08").exit_code == 1
      expect run_command("{command} 2027-01-08 --ledger bar.json").exit_code == 0
    }
  })
}

test "a damaged ledger is never overwritten, or taken for an empty one" with scenarios {
  with_tool(() => {
    cut_off = `{"nights": [{"date": "2027-01-08", "entries": [{"person": "A`
    damaged = each("", "\{}", `{"nights":[`, cut_off, friday)
    write_file("tips-ledger.json", damaged)
    result = run_command(
      each(
        "close friday",
        "plan friday",
        "undo 2027-01-08",
        "balances",
        "payroll 2027-01-08",
        "pay 2027-01-08",
        "unpay 2027-01-08",
      )
    )
    expect result.exit_code == 2 and result.stdout == ""
    expect result.stderr.contains("isn't a ledger that can be read")
    expect read_file("tips-ledger.json") == damaged
  })
}

test "whatever fails, a night is recorded whole or not at all" with scenarios {
  with_tool(() => {
    if each(true, false) { _ = run_command("close friday") }
    check_all_or_nothing("close saturday")
  })
}

test "whatever fails, a night is undone whole or not at all" with scenarios {
  with_tool(() => {
    _ = run_command("close friday")
    check_all_or_nothing("undo 2027-01-08")
  })
}

table Concurrent | arguments: Str {
  close_friday   | "close friday"
  close_saturday | "close saturday"
  plan_saturday  | "plan saturday"
  undo_friday    | "undo 2027-01-08"
  pay_friday     | "pay 2027-01-08"
}

test "two commands at once act as if one ran after the other" (
  first: Concurrent,
  second: Concurrent,
) with scenarios {
  with_tool(() => {
    if each(true, false) { _ = run_command("close friday") }
    check_concurrent(first.arguments, second.arguments)
  })
}
