# An invented contract case on an hourly fee, where the loser pays the winner's lawyer.
case Harbor Bakery v. Lindqvist Ovens
offer $30,000

hourly rate $275
already paid $12,400
can afford to lose $40,000

issue email is found
  chance 40%

issue waiver is void
  if email is found: chance 80%
  otherwise: chance 45%

stage motion to dismiss
  chance 85%
  hours 15 to 30
  months 2 to 4
  if no: owe $5,000 to $9,000
  if no: end as Dismissed

stage mediation
  if email is found: chance 60%
  otherwise: chance 25%
  hours 30 to 60, likely 40
  costs $2,500
  months 4 to 7
  if no: go to trial

stage later settlement
  award $40,000 to $90,000, likely $55,000
  end as Settled at mediation

stage trial
  if email is found: chance 85%
  otherwise: chance 55%
  hours 80 to 160, likely 100
  costs $6,000 to $12,000
  months 8 to 14
  if yes: award $60,000 to $80,000  # the price of the ovens
  if yes and waiver is void: award $20,000 to $150,000, likely $60,000  # lost profits
  if yes: award $30,000 to $50,000  # our fees, under the contract
  if no: owe $35,000 to $70,000
  if yes: end as Won at trial
  otherwise: end as Lost at trial
