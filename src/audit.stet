// Lists every closing statement as CSV, so that anyone can check that they add up.
import csv
import ./figures { decimal }
import ./lawsuit { Case }
import ./ledger { Statement }
import ./trials { Sampling, Trials, offer_statement }

const header = "future,ending,months,recovery,percentage_fee,hourly_fees,client_costs,"
  + "owed_to_other_side,already_paid,client_share,lawyer_costs,cost_of_waiting,keeps\n"

fn write_row(edit out: csv.Writer, future: Str, ending: Str, delay: Int, statement: Statement) {
  out.write_cell(future)
  out.write_cell(ending)
  out.write_cell(figures.months(delay))
  amounts = [
    statement.recovery,
    statement.percentage_fee,
    statement.hourly_fees,
    statement.client_costs,
    statement.owed_to_other_side,
    statement.already_paid,
    statement.client_share,
    statement.lawyer_costs,
    statement.cost_of_waiting,
    statement.keeps,
  ]
  for cents in amounts { out.write_cell(decimal(cents)) }
  out.end_row()
}

// The offer's row comes first, and then one for each future.
pub fn write<E>(case: Case, sampling: Sampling, add: fn([u8]) fails E) {
  var out = csv.Writer.for_people(',', line_ending: :lf), number = 0
  add(header)
  write_row(edit out, "offer", "Settled", 0, offer_statement(case))
  Trials(case, sampling).each(0, sampling.futures, (future, statement) => {
    number += 1
    write_row(edit out, "{number}", case.endings[future.ending], future.delay, statement)
    add(out.take_text())
  })
}
