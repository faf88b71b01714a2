// Reading a night file, and printing its sheet.
import server/scenarios { CommandResult, read_file, run_command, write_file }
import /src/main { close_text, failure, plan_text, planned, with_tool }
import ./nights {
  ana_alone, card_friday, card_friday_sheet, card_saturday, card_saturday_sheet, dinner, friday,
  friday_sheet,
}

test "plan prints the sheet, and records nothing" with scenarios {
  with_tool(() => {
    expect run_command("plan friday") == planned(friday_sheet)
    expect read_file("tips-ledger.json") is none
  })
}

test "the example is a valid night" with scenarios {
  with_tool(() => {
    expect plan_text(run_command("example").stdout).stdout
      .contains("120 x 0.5 busser + 240 x 1 server")
  })
}

test "a night that can't be used is refused with the reason" with scenarios {
  with_tool(() => {
    expect run_command("plan monday") == failure(2, "\"monday\": no such file or folder")
    expect plan_text("") == failure(1, "night: there's no date line")
    expect plan_text(friday + "\nshift Cy cook 17:00-23:00")
      == failure(1, "night:11: there's no role line for 'cook'")
    expect plan_text(friday + "\ntips late 23:00-01:00 5")
      == failure(1, "night: late has tips, and nobody with a weight above 0 worked then")
  })
}

test "an absence that's written as a shift of no length isn't paid as a whole day" with scenarios {
  with_tool(() => {
    (span, setting) = each(("00:00-00:00", "day-starts 00:00"), ("05:00-05:00", ""))
    write_file("night", "{ana_alone}\nshift Ben server {span}\n{setting}")
    expect run_command("{each("plan", "close")} night")
      == failure(1, "night:6: a shift can't start and end at the same time, as {span} does")
    expect read_file("tips-ledger.json") is none
  })
}

test "00:00-24:00 is a whole day's shift, in a day that starts at midnight" with scenarios {
  with_tool(() => {
    expect plan_text("{ana_alone}\nday-starts 00:00\nshift Ben server 00:00-24:00").stdout
      .contains("Ben    360 x 1 server    360.00   50.00")
  })
}

test "max-over 0 never overpays" with scenarios {
  with_tool(() => {
    expect plan_text(friday + "\nmax-over 0").stdout.contains("30.25  0.15 short")
  })
}

test "a larger max-over rounds an envelope up to just that much over" with scenarios {
  with_tool(() => {
    night = dinner("2027-01-09", 40, ["Ana"], "50 x 2")
    expect plan_text(night + "max-over 10").stdout.contains("50.00  10.00 over  50x1")
    expect plan_text(night + "max-over 9.99").stdout.contains("0.00  40.00 short  empty")
  })
}

test "the sheet says when the drawer is short" with scenarios {
  with_tool(() => {
    expect plan_text(friday.replace("drawer 20 x 2", "")).stdout
      .contains("The drawer holds 19.65 less than is due.")
  })
}

test "card tips have their own column, and are in no envelope or balance" with scenarios {
  with_tool(() => {
    expect close_text(card_friday) == CommandResult { stdout: card_friday_sheet }
    expect close_text(card_saturday) == CommandResult { stdout: card_saturday_sheet }
  })
}

test "card tips with nobody to share them are refused" with scenarios {
  with_tool(() => {
    late = friday + "\ntips late 23:00-01:00 0\ncard late"
    expect close_text("{late} 0.01")
      == failure(1, "night: late has tips, and nobody with a weight above 0 worked then")
    expect close_text("{late} 0").stdout.contains("late, 23:00-01:00: 0.00 in tips, 0.00 on cards")
  })
}

test "of several periods that nobody worked, cash is named first, and then by line" with scenarios {
  with_tool(() => {
    (lines, named) = each(
      ("tips late 23:00-01:00 5\ntips early 09:00-10:00 5", "late"),
      ("card late 5\ntips late 23:00-01:00 0\ntips early 09:00-10:00 5", "early"),
      ("tips early 09:00-10:00 0\ntips late 23:00-01:00 0\ncard late 5\ncard early 5", "late"),
      ("tips early 09:00-10:00 0\ntips late 23:00-01:00 0\ncard late 0\ncard early 5", "early"),
    )

    expect plan_text("{ana_alone}\n{lines}")
      == failure(1, "night: {named} has tips, and nobody with a weight above 0 worked then")
  })
}
