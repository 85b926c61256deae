// Runs the real main on a simulated machine, with a case on standard input.
import server/scenarios { CommandResult, run_command }
import ../main

const usual_columns: List<Text> = [
  "future", "ending", "months", "recovery", "percentage_fee", "hourly_fees", "client_costs",
  "owed_to_other_side", "already_paid", "client_share", "lawyer_costs", "cost_of_waiting", "keeps",
]

fn run_case(case_text: [u8], options: Str) -> CommandResult {
  var result = CommandResult { exit_code: 0 }
  scenarios.run(main.main, autostart: false, () => {
    result = run_command("- {options}", input: case_text)
  })

  result
}

// What's printed for a case that's accepted.
pub fn output_of(case_text: [u8], options: Str) -> Text {
  result = run_case(case_text, options)
  expect (result.exit_code, result.stderr) == (0, "")
  result.stdout
}

// `mistake` is the line's number and the message.
pub fn expect_refused(case_text: Str, mistake: Str) {
  expect run_case(case_text, "-n 2")
    == CommandResult { exit_code: 1, stderr: "settle: -:{mistake}\n" }
}

// Runs the test once with these options, and again with --plain as well.
pub fn in_each_version(options: Str) -> Text { "{options}{each("", " --plain")}" }

// `rows` has the offer's and then each future's. `extra_columns` come after the usual ones.
pub fn expect_csv(case_text: Str, rows: [Text], extra_columns: [Text] = [], seed: Int = 1) {
  header = (usual_columns + extra_columns).join(",")
  expect output_of(case_text, in_each_version("--csv -n {rows.size - 1} --seed {seed}"))
    == "{header}\n{rows.join("\n")}\n"
}

// The rows of a case whose futures all come out the same. `offer` starts at the recovery, and
// `future` at the ending.
pub fn sure_rows(offer: Str, future: Str) -> List<Text> {
  ["offer,Settled,0.0,{offer}", "1,{future}", "2,{future}"]
}

const saved_reports = embed "reports/"

// The report has to have each of `key_lines`, which are those that the test is about. Then all of
// it has to match the file in reports/ that's named by `saved_as`.
pub fn expect_report(case_text: Str, options: Str, saved_as: Str, key_lines: Str) {
  report = output_of(case_text, options)
  lines = report.lines().map(line => line.trim())
  for line in key_lines.lines() { expect lines.has(line.trim()) }

  (_, saved) = saved_reports.first_where(((name, _)) => name == saved_as)
    else panic("reports/ has no {saved_as}")
  expect report == saved.utf8_lossy()
}
