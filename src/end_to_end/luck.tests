// What the report says of chance, and that a seed changes nothing else.
import server/scenarios
import ../samples { rivera_text }
import ./running { expect_csv, expect_report, output_of }

test "a loss in most futures isn't shown as one in ten" with scenarios {
  case_text = """
    offer $20,000
    fee 30%
    stage trial
    chance 20%
    costs $9,000
    if yes: award $100,000 to $300,000
    """
  key_lines = """
    80.0% are at or below        -$9,000                    $0
    100.0% are at or above       -$9,000                    $0
    1 in 10 is at or above      $131,082              $187,261
    """
  expect_report(case_text, "", "likely_loss.txt", key_lines)
}

test "a reversal that may be luck comes with a warning" with scenarios {
  case_text = """
    offer $50,000
    fee 30%
    issue jury
    chance 50%
    stage trial
    chance 50%
    if jury and yes: award $100,000
    if not jury: award $50,000
    """
  key_lines = """
    On average the two are too close to call: they're $18 apart, which is within
    The two are too close to call, so luck may decide what's listed here.
    """
  expect_report(case_text, "", "too_close_to_call.txt", key_lines)
}

// What going on leaves the client, in dollars.
fn going_on_at(case_text: [u8], seed: Int, futures: Int) -> Int {
  printed = output_of(case_text, "-n {futures} --seed {seed}")
  row = printed.cut_text("Going on leaves the client").1 else panic("no average in:\n{printed}")
  row.trim().cut(' ').0[1..].replace(",", "").to_int() else panic("no dollars in:\n{row}")
}

// The first seed gave both lines one die. The others gave them two that roll much alike.
test "no seed makes the appeal go by the size of the award" with scenarios {
  case_text = """
    offer $20,000
    fee 0%
    stage trial
      award $0 to $100,000
    stage appeal
      chance 50%
      if no: keep 0%
    """
  seed = each(1_640_531_527, 1_128_187_554, 324_417_139)
  expect 24_800 <= going_on_at(case_text, seed, 1_000_000) <= 25_200
}

// Settling leaves $50,967. With this few futures, the sampling error is about $1,100.
test "no seed reverses the verdict on the example" with scenarios {
  expect 54_000 <= going_on_at(rivera_text(), each(70_629_915, 165_196_932), 25_000) <= 58_000
}

// Each of its six uncertain lines shows in the CSV by itself.
const six_lines = """
  offer $1
  hourly rate $1
  stage motion
    chance 50%
    costs $0 to $400
    owe $0 to $400
    if yes: months 1
  stage trial
    chance 50%
    award $0 to $400
    hours 0 to 400
    if yes: months 2
  """

// Of all seeds, these are the ones at which two of those lines' own dice are equal, or are the
// distance apart at which they roll most alike.
const unlucky_seeds: List<Int> = [
  114_776_549, 255_632_863, 383_435_002, 500_767_322, 842_301_593, 1_128_187_554, 1_217_540_870,
  1_274_288_478, 1_468_646_862, 1_628_722_449, 1_640_531_527, 1_915_336_760, 1_941_151_305,
  1_972_568_844, 2_454_831_243, 2_562_130_318, 2_585_625_925, 2_616_556_416, 2_885_506_186,
  2_902_964_943, 3_095_565_843, 3_608_982_593, 3_635_547_880, 3_803_358_517, 3_975_394_924,
  4_058_848_828, 4_066_892_109, 4_070_478_729,
]

// For each of the six lines, whether it came out in its lower half.
fn low_lines(row: Str) -> List<Bool> {
  cells = row.split(',').map(cell => cell.cut('.').0.to_int() else 0)
  [cells[2] % 2 == 1, cells[2] >= 2] + [3, 5, 6, 7].map(column => cells[column] < 200)
}

test "no two independent lines move together, whatever the seed" with scenarios {
  printed = output_of(six_lines, "--csv -n 4000 --seed {each(unlucky_seeds)}")
  futures = printed.lines()[2..].map(low_lines)
  for one in 0..6 {
    for other in 0..one {
      // This allows for four and a half standard deviations.
      expect 1858 <= futures.count(low => low[one] == low[other]) <= 2142
    }
  }
}

// At this seed, the first stage's first amount has the same die as the second stage's chance.
test "a seed keeps its futures if no future depends on both of the lines" with scenarios {
  (stages, kept) = each(
    (
      "stage a\naward $90\nstage b\nchance 50%\nif no: keep 0%",
      "90.00 90.00 90.00 90.00 90.00 0.00 0.00 90.00",
    ),
    (
      "stage a\naward $0 to $90\nstage b\ncosts $0 to $9",
      "29.59 5.34 41.82 21.70 38.21 62.48 55.45 19.99",
    ),
    (
      "stage a\naward $0 to $90\nstage b\nchance 100%\nif no: keep 0%",
      "31.27 6.41 43.47 29.42 42.73 67.36 63.07 21.40",
    ),
    (
      "stage a\nchance 50%\nif no: owe $0 to $90\nif no: end\nstage b\nchance 50%\nif yes: award $9",
      "9.00 9.00 9.00 9.00 -42.73 -67.36 0.00 9.00",
    ),
    (
      "stage a\nchance 50%\nif no: owe $0 to $90\nif no: go to c\nstage b\nchance 50%\n"
        + "stage c\nif b: award $9",
      "9.00 9.00 9.00 9.00 -42.73 -67.36 0.00 9.00",
    ),
  )
  printed = output_of("offer $1\nfee 0%\n{stages}", "--csv -n 8 --seed 1640531527")
  futures = printed.replace("\"", "").lines()[2..].map(row => Text(row.cut_last(',').1 else ""))
  expect futures.join(" ") == kept
}

test "an ordinary seed always picks the same amounts" with scenarios {
  case_text = """
    offer $45,000
    fee 33 1/3%
    stage trial
    chance 60%
    costs $10,000 to $20,000
    if yes: award $60,000 to $250,000, likely $100,000
    if no: end as Lost
    """
  rows: List<Text> = [
    "offer,Settled,0.0,45000.00,15000.00,0.00,0.00,0.00,0.00,30000.00,0.00,0.00,30000.00",
    "1,After trial,0.0,174473.19,58157.73,0.00,18480.30,0.00,0.00,97835.16,0.00,0.00,97835.16",
    "2,After trial,0.0,113008.04,37669.34,0.00,14753.65,0.00,0.00,60585.05,0.00,0.00,60585.05",
    "3,After trial,0.0,109589.46,36529.82,0.00,15665.66,0.00,0.00,57393.98,0.00,0.00,57393.98",
    "4,After trial,0.0,178707.05,59569.01,0.00,19254.38,0.00,0.00,99883.66,0.00,0.00,99883.66",
    "5,After trial,0.0,179259.87,59753.29,0.00,17460.86,0.00,0.00,102045.72,0.00,0.00,102045.72",
    "6,After trial,0.0,106202.93,35400.97,0.00,11541.06,0.00,0.00,59260.90,0.00,0.00,59260.90",
  ]
  expect_csv(case_text, rows, seed: 7)
}

test "a seed that needs a spare die always gives the same futures" with scenarios {
  case_text = """
    offer $20,000
    fee 0%
    stage trial
    award $0 to $100,000
    stage appeal
    chance 50%
    if no: keep 0%
    """
  rows: List<Text> = [
    "offer,Settled,0.0,20000.00,0.00,0.00,0.00,0.00,0.00,20000.00,0.00,0.00,20000.00",
    "1,After appeal,0.0,34749.60,0.00,0.00,0.00,0.00,0.00,34749.60,0.00,0.00,34749.60",
    "2,After appeal,0.0,7120.51,0.00,0.00,0.00,0.00,0.00,7120.51,0.00,0.00,7120.51",
    "3,After appeal,0.0,48302.46,0.00,0.00,0.00,0.00,0.00,48302.46,0.00,0.00,48302.46",
    "4,After appeal,0.0,32686.61,0.00,0.00,0.00,0.00,0.00,32686.61,0.00,0.00,32686.61",
    "5,After appeal,0.0,47475.43,0.00,0.00,0.00,0.00,0.00,47475.43,0.00,0.00,47475.43",
    "6,After appeal,0.0,74840.55,0.00,0.00,0.00,0.00,0.00,74840.55,0.00,0.00,74840.55",
    "7,After appeal,0.0,0.00,0.00,0.00,0.00,0.00,0.00,0.00,0.00,0.00,0.00",
    "8,After appeal,0.0,0.00,0.00,0.00,0.00,0.00,0.00,0.00,0.00,0.00,0.00",
  ]
  expect_csv(case_text, rows, seed: 1_640_531_527)
}
