# Takes every path through the vector code, at the largest amounts and delay that a case can have.
offer $10,000,000,000
fee 33 1/3%
fee is taken after costs
uncovered costs fall on the lawyer
hourly rate $1,000
already paid $10,000,000,000
already advanced $1,000,000,000
waiting costs 0.01% a year

stage first
  chance 66 2/3%
  award $0 to $9,900,000,000, likely $5,000,000,000
  if yes: award $0 to $42,949,672.95
  if no: award $0 to $42,949,672.96
  if no: go to third

stage second
  chance 99.99%
  costs $0 to $10,000,000,000
  months 0 to 12,000, likely 1
  if yes: keep 99.99%
  if no: end

stage third
  hours 10,000,000
  if not second: cap $3,000,000,000
  if first: fee 100%
  if not first: owe $0 to $85,899,345.90, likely $42,949,672.95
