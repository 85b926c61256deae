// Lists every closing statement as CSV, so that anyone can check that they add up.
import cores
import csv
import ./figures { decimal }
import ./lawsuit { Case }
import ./ledger { Statement }
import ./listing { Name }
import ./routes { block_size }
import ./trials { Sampling, Trials, offer_statement }

// The columns that only some cases have. They come last, and their names are their headers.
type Extra = hardship | worth | lien

fn extras_of(case: Case) -> List<Extra> {
  Extra.all.filter(extra => match extra {
    :hardship | :worth => case.counts_hardship()
    :lien => case.terms.lien is not none
  })
}

fn Extra.amount(self, case: Case, statement: Statement) -> Int {
  match self {
    :hardship => case.hardship().of(statement.bill)
    :worth => statement.worth(case.hardship())
    :lien => statement.lien
  }
}

fn header(extras: [Extra]) -> Text {
  "future,ending,months,recovery,percentage_fee,hourly_fees,client_costs,owed_to_other_side,"
    + "already_paid,client_share,lawyer_costs,cost_of_waiting,keeps"
    + extras.map(extra => ",{extra.name}").join("")
}

inline fn write_row(
  edit out: csv.Writer,
  case: Case,
  extras: [Extra],
  future: Str,
  ending: Str,
  delay: Int,
  statement: Statement,
) {
  out.write_cell(future)
  out.write_cell(ending)
  out.write_cell(figures.months(delay))
  amounts = [
    statement.recovery,
    statement.percentage_fee,
    statement.hourly_fees,
    statement.client_costs,
    statement.owed_to_other_side,
    statement.already_paid,
    statement.client_share,
    statement.lawyer_costs,
    statement.cost_of_waiting,
    statement.keeps,
  ]
  for cents in amounts { out.write_cell(decimal(cents)) }
  for extra in extras { out.write_cell(decimal(extra.amount(case, statement))) }
  out.end_row()
}

fn new_writer() -> csv.Writer { csv.Writer.for_people(',', line_ending: :lf) }

fn plain_rows(case: Case, run: Trials, first: Size, end: Size) -> List<u8> {
  extras = extras_of(case)
  var out = new_writer()
  run.each(first, end - first, (at, future, statement) => {
    write_row(
      edit out,
      case,
      extras,
      "{first + at + 1}",
      case.endings[future.ending],
      future.delay,
      statement,
    )
  })

  out.take_text().into_bytes()
}

// Each ending's cell, as the writer would put it. It's none if a name is very long, or is so odd
// that the writer would quote the numbers after it.
fn ending_cells(case: Case) -> List<Name>? {
  var names = List<Name>()
  for ending in case.endings {
    var out = new_writer()
    for cell in ["1", ending[..], "0"] { out.write_cell(cell) }
    out.end_row()
    row = out.take_text()
    names.push(try Name.of(try (try row.strip_prefix("1,")).strip_suffix("0\n")))
  }

  names
}

fn fast_rows(run: Trials, names: [Name], first: Size, end: Size) -> List<u8> {
  var out = List<u8>()
  out.reserve((end - first) * usual_row_size)
  run.each_block(
    first,
    end,
    (block, start) => listing.write(block, run.script, names, start, edit out),
  )
  out
}

// How the futures' rows are written. The fast way holds each ending's cell.
type RowWriter = plain | fast(List<Name>)

// The fast writer has no extra columns, and can't write every name.
fn choose_writer(case: Case, sampling: Sampling) -> RowWriter {
  if sampling.engine == :plain or not extras_of(case).is_empty() { return :plain }
  :fast(ending_cells(case) else return :plain)
}

// A core writes this many rows at a time, while another's are being sent.
const piece_size = 4 * block_size
const usual_row_size = 128

// The offer's row comes first, and then one for each future. `send` is called in order.
pub fn write<E: Copy>(case: Case, sampling: Sampling, send: concurrent fn([u8]) fails E) {
  extras = extras_of(case)
  var out = new_writer()
  write_row(edit out, case, extras, "offer", "Settled", 0, offer_statement(case))
  send("{header(extras)}\n{out.take_text()}")

  (run, writer) = (Trials(case, sampling), choose_writer(case, sampling))

  _ = cores.fold_stream(
    Size(0),
    (edit next) => {
      if next >= sampling.futures { return none }
      replace(edit next, next + piece_size)
    },
    :in_order,
    0,
    first => {
      end = min(first + piece_size, sampling.futures)
      match writer {
        :fast(names) => fast_rows(run, names, first, end)
        :plain => plain_rows(case, run, first, end)
      }
    },
    (edit _, take rows) => send(rows),
  )
}
