// Lists every closing statement as CSV, so that anyone can check that they add up.
import cores
import csv
import ./figures { decimal }
import ./lawsuit { Case }
import ./ledger { Statement }
import ./listing { Name }
import ./routes { block_size }
import ./trials { Sampling, Trials, offer_statement }

const usual_header = "future,ending,months,recovery,percentage_fee,hourly_fees,client_costs,"
  + "owed_to_other_side,already_paid,client_share,lawyer_costs,cost_of_waiting,keeps"

// The columns that only some cases have.
fn extra_header(case: Case) -> Text {
  var header = ""
  if case.counts_hardship() { header.add(",hardship,worth") }
  if case.terms.lien is not none { header.add(",lien") }
  header
}

fn write_row(
  edit out: csv.Writer,
  case: Case,
  future: Str,
  ending: Str,
  delay: Int,
  statement: Statement,
) {
  out.write_cell(future)
  out.write_cell(ending)
  out.write_cell(figures.months(delay))
  amounts = [
    statement.recovery,
    statement.percentage_fee,
    statement.hourly_fees,
    statement.client_costs,
    statement.owed_to_other_side,
    statement.already_paid,
    statement.client_share,
    statement.lawyer_costs,
    statement.cost_of_waiting,
    statement.keeps,
  ]
  for cents in amounts { out.write_cell(decimal(cents)) }
  if case.counts_hardship() {
    out.write_cell(decimal(case.hardship().of(statement.left_to_pay)))
    out.write_cell(decimal(statement.worth(case.hardship())))
  }

  if case.terms.lien is not none { out.write_cell(decimal(statement.lien)) }
  out.end_row()
}

fn new_writer() -> csv.Writer { csv.Writer.for_people(',', line_ending: :lf) }

fn plain_rows(case: Case, run: Trials, first: Size, end: Size) -> List<u8> {
  var out = new_writer()
  run.each(first, end - first, (at, future, statement) => {
    write_row(
      edit out,
      case,
      "{first + at + 1}",
      case.endings[future.ending],
      future.delay,
      statement,
    )
  })

  out.take_text().into_bytes()
}

// Each ending's cell, as the writer would put it. It's none if a name is very long, or is so odd
// that the writer would quote the numbers after it.
fn ending_cells(case: Case) -> List<Name>? {
  var names = List<Name>()
  for ending in case.endings {
    var out = new_writer()
    for cell in ["1", ending[..], "0"] { out.write_cell(cell) }
    out.end_row()
    row = out.take_text()
    names.push(try Name.of(try (try row.strip_prefix("1,")).strip_suffix("0\n")))
  }

  names
}

fn fast_rows(run: Trials, names: [Name], first: Size, end: Size) -> List<u8> {
  var out = List<u8>()
  out.reserve((end - first) * usual_row_size)
  run.each_block(
    first,
    end,
    (block, start) => listing.write(block, run.script, names, start, edit out),
  )
  out
}

// A core writes this many rows at a time, while another's are being sent.
const piece_size = 4 * block_size
const usual_row_size = 128

// The offer's row comes first, and then one for each future. `send` is called in order.
pub fn write<E: Copy>(case: Case, sampling: Sampling, send: concurrent fn([u8]) fails E) {
  var out = new_writer()
  write_row(edit out, case, "offer", "Settled", 0, offer_statement(case))
  send("{usual_header}{extra_header(case)}\n{out.take_text()}")

  // The fast writer only has the usual columns.
  run = Trials(case, sampling)
  names = if sampling.engine == :lanes and extra_header(case).is_empty() {
    ending_cells(case)
  } else {
    none
  }

  _ = cores.fold_stream(
    Size(0),
    (edit next) => {
      if next >= sampling.futures { return none }
      replace(edit next, next + piece_size)
    },
    :in_order,
    0,
    first => {
      end = min(first + piece_size, sampling.futures)
      if names is some(cells) {
        fast_rows(run, cells, first, end)
      } else {
        plain_rows(case, run, first, end)
      }
    },
    (edit _, take rows) => send(rows),
  )
}
