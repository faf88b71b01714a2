// These tests run the real main on a simulated machine.
import server/scenarios { CommandResult, run_command, write_file }

const friday = """
  date 2027-01-08
  role server 1
  role busser 0.5
  tips dinner 17:00-23:00 30
  tips lunch 11:00-15:00 10.40
  shift Ben busser 17:00-23:00
  shift Ana server 11:00-23:00
  drawer 20 x 2
  drawer 10 x 2
  drawer 0.25 x 3
  """

const friday_sheet = """
  Tips for 2027-01-08

  lunch, 11:00-15:00: 10.40 in tips
    Name   Minutes x weight  Points  Share
    Ana    240 x 1 server    240.00  10.40
    Total                    240.00  10.40

  dinner, 17:00-23:00: 30.00 in tips
    Name   Minutes x weight  Points  Share
    Ana    360 x 1 server    360.00  20.00
    Ben    360 x 0.5 busser  180.00  10.00
    Total                    540.00  30.00

  Envelopes
    Name   Earned  Brought    Due   Paid    Carried  Value x count
    Ana     30.40     0.00  30.40  30.50  0.10 over  20x1 + 10x1 + 0.25x2
    Ben     10.00     0.00  10.00  10.00       even  10x1
    Total   40.40     0.00  40.40  40.50  0.10 over
    No way of filling the envelopes comes closer.

  Drawer
    Value  Opening   Paid  Retained
       20        2      1         1
       10        2      2         0
     0.25        3      2         1
     Cash    60.75  40.50     20.25

  """

fn with_tool(scene: fn()) {
  scenarios.run(main, autostart: false, files: [("friday", friday)], scene)
}

fn failure(exit_code: u8, message: Str) -> CommandResult {
  CommandResult { exit_code, stderr: "tippool: {message}\n" }
}

test "plan prints the sheet" with scenarios {
  with_tool(() => {
    expect run_command("plan friday") == CommandResult { stdout: friday_sheet }
  })
}

test "the example is a valid night" with scenarios {
  with_tool(() => {
    write_file("night", run_command("example").stdout)
    expect run_command("plan night").stdout.contains("120 x 0.5 busser + 240 x 1 server")
  })
}

test "a night that can't be used is refused with the reason" with scenarios {
  with_tool(() => {
    expect run_command("plan monday") == failure(2, "\"monday\": no such file or folder")
    write_file("night", "")
    expect run_command("plan night") == failure(1, "night: there's no date line")
    write_file("night", friday + "\nshift Cy cook 17:00-23:00")
    expect run_command("plan night") == failure(1, "night:11: there's no role line for 'cook'")
    write_file("night", friday + "\ntips late 23:00-01:00 5")
    expect run_command("plan night")
      == failure(1, "night: late has tips, and nobody with a weight above 0 worked then")
  })
}

test "max-over 0 never overpays" with scenarios {
  with_tool(() => {
    write_file("night", friday + "\nmax-over 0")
    expect run_command("plan night").stdout.contains("30.25  0.15 short")
  })
}
