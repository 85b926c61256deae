# An invented malpractice case with ten stages and four linked issues.
case Okafor v. Lakeside Surgical
offer $65,000

fee 33 1/3%
already paid $2,500
already advanced $9,000
can afford to lose $40,000
waiting costs 6% a year

issue expert admitted
  chance 80%

issue records altered
  chance 25%

issue shared fault
  if records altered: chance 15%
  otherwise: chance 35%

issue cap applies
  chance 60%

stage motion to dismiss
  chance 92%
  costs $1,500 to $3,000
  months 2 to 5
  if no: end as Dismissed

stage discovery
  costs $14,000 to $32,000, likely $20,000
  if records altered: costs $3,000 to $7,000
  months 8 to 16, likely 10

stage summary judgment
  if expert admitted: chance 90%
  otherwise: chance 40%
  costs $2,000 to $5,000
  months 3 to 6
  if no: owe $2,000 to $6,000
  if no: end as Lost on summary judgment

stage mediation
  if records altered: chance 55%
  otherwise: chance 25%
  costs $3,500
  months 1 to 3
  if no: go to trial

stage later settlement
  award $150,000 to $420,000, likely $240,000
  end as Settled at mediation

stage trial
  if expert admitted and records altered: chance 85%
  if expert admitted: chance 62%
  otherwise: chance 25%
  fee 40%
  costs $25,000 to $60,000, likely $35,000
  months 6 to 14
  if yes: award $180,000 to $320,000
  if yes: award $100,000 to $1,200,000, likely $350,000
  if yes and records altered: award $50,000 to $400,000
  if shared fault: keep 70%
  if cap applies: cap $750,000
  if no: owe $8,000 to $18,000
  if no: end as Lost at trial

stage defendant appeals
  chance 45%
  if no: go to collection

stage appeal
  chance 72%
  fee 45%
  costs $6,000 to $14,000
  months 12 to 22, likely 15
  if no: keep 0%
  if yes: go to collection

stage retrial
  if expert admitted: chance 55%
  otherwise: chance 20%
  costs $20,000 to $45,000
  months 8 to 14
  if yes: award $200,000 to $1,100,000, likely $480,000
  if yes and cap applies: cap $750,000
  if no: owe $10,000 to $22,000
  if no: end as Lost at retrial

stage collection
  chance 93%
  months 1 to 4
  if no: keep 60%
  if retrial: end as Won at retrial
  otherwise: end as Won, and collected
