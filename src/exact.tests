import ./ledger { million }
import ./units { certain }

// Only a product within a hair of a whole cent could be rounded the wrong way.
test "a share is rounded down exactly, even of the largest amounts" {
  out_of = each(certain, million)
  part = each(1, out_of / 3, out_of - 1, out_of)
  amount = each(0, out_of, max_amount - out_of) + each(0, 1, 2, out_of - 1, out_of)
  expect whole(share(F64(amount), F64(part), out_of)) == amount * part / out_of
}
