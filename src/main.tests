// Tests of the command line, which run the real main on a simulated machine. Those of what a case
// means are in end_to_end/, by subject.
import server/scenarios { CommandResult, run_command, start_command }
import ./samples { rivera_text }

const sure_thing = """
  case Roe v. Doe
  offer $30,000
  fee 33 1/3%
  already paid $500
  already advanced $1,000
  stage trial
    fee 40%
    costs $5,000
    months 12
    award $50,000
  """

fn with_tool(scene: fn()) {
  scenarios.run(main, autostart: false, files: [("sure", sure_thing), ("bad", "offer 5")], scene)
}

test "a case with no uncertainty is reported to the cent" with scenarios {
  with_tool(() => {
    printed = run_command("sure -n 10").stdout
    expect printed.starts_with("""
      Roe v. Doe

      Settle or keep going
        The offer                   $30,000
        Settling leaves the client  $18,500  now, for certain
        Going on leaves the client  $23,500  on average, in 12.0 months
        The break-even offer        $37,500

        On average, going on comes out $5,000 ahead.
        Going on leaves less than settling in 0.0% of futures, and more in 100.0%.
      """)
    expect printed.contains("""
      Where the money goes
                                             Settling  Going on (average)
        Recovery                           $30,000.00          $50,000.00
        Percentage fee                    -$10,000.00         -$20,000.00
        Costs, with any already advanced   -$1,000.00          -$6,000.00
        Already paid                         -$500.00            -$500.00
        The client keeps                   $18,500.00          $23,500.00
      """)
  })
}

test "--csv lists the offer's statement, and then each future's" with scenarios {
  with_tool(() => {
    expect run_command("sure -n 2 --csv").stdout.lines()[1..] == [
      "offer,Settled,0.0,30000.00,10000.00,0.00,1000.00,0.00,500.00,18500.00,0.00,0.00,18500.00",
      "1,After trial,12.0,50000.00,20000.00,0.00,6000.00,0.00,500.00,23500.00,0.00,0.00,23500.00",
      "2,After trial,12.0,50000.00,20000.00,0.00,6000.00,0.00,500.00,23500.00,0.00,0.00,23500.00",
    ]
  })
}

test "the plain version prints the same report, and another seed doesn't" with scenarios {
  with_tool(() => {
    fast = run_command("- -n 100", input: rivera_text())
    expect fast.exit_code == 0
    expect run_command("- -n 100 --plain", input: rivera_text()) == fast
    expect run_command("- -n 100 --seed 2", input: rivera_text()).stdout.lines()[..8]
      != fast.stdout.lines()[..8]
  })
}

test "each kind of failure has its message and exit code" with scenarios {
  with_tool(() => {
    expect run_command("bad") == CommandResult {
      exit_code: 1,
      stderr: "settle: bad:1: expected dollars such as $1,250 or $99.50, but found \"5\"\n",
    }

    expect run_command("-", input: [0xff, 0xfe])
      == CommandResult { exit_code: 1, stderr: "settle: -: save this as plain text, in UTF-8\n" }
    expect run_command("x")
      == CommandResult { exit_code: 2, stderr: "settle: \"x\": no such file or folder\n" }
    too_few = run_command("sure -n 1")
    expect (too_few.exit_code, too_few.stdout) == (2, "")
    expect run_command("--help").stdout.contains("usage")
  })
}

test "a reader that goes away ends the tool with 141" with scenarios {
  with_tool(() => {
    process = start_command("sure -n 10")
    process.close_output()
    expect process.wait_for_exit(1m) == 141
  })
}

// Changes one byte of the example, or cuts it off there.
test "a damaged case is reported or refused, and never panics" (position: u16, new_byte: u8?) {
  var input = rivera_text().into_bytes()
  index = Int(position) % input.size
  if new_byte is some(byte) { input[index] = byte } else { input.truncate(index) }
  case = casefile.read(input.utf8_lossy()) catch _ { return }
  expect report.write(case, Sampling { futures: 2 }).contains("The break-even offer")
}
