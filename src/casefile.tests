import ./lawsuit { Future }
import ./plain

// The first line of `stages` is line 3.
fn read_stages(stages: Str) -> Case { read("offer $1\nhourly rate $200\n{stages}") }

test "every kind of line does what it says" {
  case = read_stages("""
    issue expert
      chance 0%
    stage motion
      if expert: chance 0%
      otherwise: chance 100%
      if yes: go to trial
      costs $10
    stage skipped
      costs $1,000
    stage trial
      hours 1.5
      months 7.5
      fee 40%
      if motion and not expert: award $500
      if skipped: award $9,000
      keep 50%
      award $100
      cap $300
      owe $4
      end as Won
    """)
  expect case.endings == ["After trial", "Won"]
  expect plain.follow(case.stages, 0, 1, 0) == Future {
    recovery: 300_00,
    costs: 10_00,
    hourly_fees: 300_00,
    owed_to_other_side: 4_00,
    delay: 75,
    fee_rate: 40 * 300,
    ending: 1,
  }
}

test "endings with the same name are one" {
  case = read_stages("stage a\nchance 5%\nif no: end as Lost\nstage b\nif a: end as Lost\nend")
  expect case.endings == ["After b", "Lost", "Ended at b"]
}

table Refused    | stages: Str                                    | line: Int | message: Str {
  verb           | "stage a\ncost $5"                             | 4         | "starts with one of"
  colon          | "stage a\nif a end"                            | 4         | "colon"
  same_name      | "stage a\nstage A"                             | 4         | "already a name"
  own_answer     | "stage a\nif yes: chance 5%"                   | 4         | "its own answer"
  spare_chance   | "stage a\nchance 5%\nchance 6%"                | 5         | "never used"
  spare_exit     | "stage a\nend\nend"                            | 5         | "never used"
  missing_chance | "issue i\nchance 5%\nstage a\nif i: chance 5%" | 5         | "a last chance"
  no_question    | "stage a\nif no: end"                          | 3         | "needs a chance"
  empty_issue    | "issue i\nstage a"                             | 3         | "needs a chance"
  busy_issue     | "issue i\ncosts $5\nstage a"                   | 4         | "only has chances"
  late_issue     | "stage a\nissue i"                             | 4         | "issues come before"
  in_a_circle    | "stage a\ngo to a"                             | 4         | "a later stage"
  nowhere        | "stage a\ngo to b"                             | 4         | "no stage is named"
  unreachable    | "stage a\ngo to c\nstage b\nstage c"           | 5         | "never reaches"
  ending         | "stage a\nend as"                              | 4         | "a name for this ending"
  otherwise      | "stage a\notherwise: award $5"                 | 4         | "if not"
  too_much       | "stage a\nowe $10,000,000,000\nowe $0.01"      | 5         | "$10 billion"
  too_long       | "stage a\nmonths 12,000\nmonths 0.1"           | 5         | "1,000 years"
}

test "a mistake is explained on its line" {
  refused = each(Refused.all)
  _ = read_stages(refused.stages) catch problem {
    expect problem.line == refused.line
    expect problem.message.contains(refused.message)
    return
  }

  expect false
}

test "a case needs a stage, and hours need a rate" {
  expect read_stages("issue i\nchance 5%") fails Problem { line: none, .. }
  expect read("offer $1\nfee 5%\nstage a\nhours 2") fails Problem { line: some(4), .. }
}
