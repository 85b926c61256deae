# The case in rivera.case, counting the hardship of a bill that Ms. Rivera can't afford.
case Rivera v. Northgate Freight
offer $85,000

fee 33 1/3%
uncovered costs fall on the client
already paid $1,500
already advanced $4,200
can afford to lose $15,000
an unaffordable dollar counts as $3
waiting costs 5% a year

# Each future decides an issue once, so every line that names it moves together.
issue expert admitted
  chance 75%

issue shared fault
  chance 30%

stage discovery
  costs $5,000 to $11,000
  months 6 to 10

stage summary judgment
  if expert admitted: chance 90%
  otherwise: chance 50%
  costs $1,000 to $2,500
  months 3 to 6
  if no: end as Lost on summary judgment

stage trial
  if expert admitted: chance 75%
  otherwise: chance 30%
  fee 40%
  costs $12,000 to $24,000, likely $15,000
  months 6 to 14
  if yes: award $90,000 to $160,000  # medical bills and lost wages
  if yes: award $40,000 to $520,000, likely $170,000  # pain and suffering
  if shared fault: keep 65%
  cap $500,000  # the policy limit
  if no: owe $4,000 to $9,000  # the defendant's taxable costs
  if no: end as Lost at trial

stage defendant appeals
  chance 35%
  if no: end as Won at trial

stage appeal
  chance 80%
  fee 45%
  costs $3,000 to $6,000
  months 12 to 20
  if yes: end as Won, and upheld on appeal
  if no: keep 0%
  if no: end as Won, but reversed on appeal
