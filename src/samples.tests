// Cases and ways to play them, which the tests of several modules share.
import ./casefile
import ./lawsuit { Case }
import ./ledger { Statement }
import ./trials { Sampling, Trials }

const rivera_bytes: [u8] = embed "../examples/rivera.case"

pub fn rivera_text() -> Text { rivera_bytes.utf8() else panic("the example is text") }

// The first line of `stages` is line 3.
pub fn read_stages(stages: Str) -> Case { casefile.read("offer $1\nhourly rate $200\n{stages}") }

// The closing statement of each future, in order.
pub fn statements_of(case: Case, sampling: Sampling) -> List<Statement> {
  var statements = List<Statement>()
  Trials(case, sampling).each(0, sampling.futures, (_, _, statement) => statements.push(statement))
  statements
}

// What the client keeps in each future, in order.
pub fn keeps_of(case: Case, sampling: Sampling) -> List<Int> {
  statements_of(case, sampling).map(statement => statement.keeps)
}
