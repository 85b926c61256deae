// A case as the lawyer describes it, and a future of it.
import ./dice { Range }
import ./hardship { Count, Hardship }
import ./ledger { Terms }
import ./units { Amount, Rate }

// A test of how a stage was answered. A stage that wasn't reached counts as a no.
pub data Test { stage: Size, wants_yes: Bool }

pub fn Test.opposite(self) -> Test { Test { ..self, wants_yes: not @wants_yes } }

// A condition holds if all of its tests do.
pub type Condition = List<Test>

// Whether one asks for a yes and the other for a no of the same stage.
pub fn contradict(one: Condition, other: Condition) -> Bool {
  one.any(test => other.has(test.opposite()))
}

// Whether `broad` asks for nothing that `narrow` doesn't, and so holds whenever that does.
pub fn covers(broad: Condition, narrow: Condition) -> Bool { broad.all(test => narrow.has(test)) }

// The line of the case file that something came from.
pub data Source { line: Int = 0, text: Text = "" }

pub data Odds { when: Condition = [], chance: Rate, source: Source = Source {} }

// The running totals of a future.
pub type Account = recovery | costs | hourly_fees | owed_to_other_side | delay

pub type Action =
  | add(Account, Range)
  | keep(Rate)   // Cuts the recovery to this share of it.
  | cap(Amount)  // Cuts the recovery to at most this.
  | set_fee(Rate)

pub fn Action.most_added(self, account: Account) -> Amount {
  if self is :add(added_to, range) and added_to == account { range.high } else { 0 }
}

pub data Step {
  when: Condition = [],
  action: Action,
  source: Source = Source {},
  spare_die: u32? = none,  // See src/dealing.stet.
}

// The die that picks its amount, if it's at this place.
pub inline fn Step.die(self, seed: u32, stage: Int, at: Int) -> u32 {
  @spare_die else dice.step_die(seed, stage, at)
}

// A later stage, or one of the case's endings.
pub type Destination = stage(Size) | ending(Size)

// Whether it's the stage at `index` or a later one, or else an ending that an exit can give.
pub fn Destination.is_from(self, index: Size) -> Bool {
  match self {
    :stage(stage) => stage >= index
    :ending(ending) => ending != last_ending
  }
}

pub data Exit { when: Condition = [], to: Destination, source: Source = Source {} }

// A stage asks its question, takes each step that applies, and leaves by the first exit that
// applies, or else goes on to the next stage. A linked issue is a stage that only has a question.
pub data Stage {
  name: Text = "",
  odds: List<Odds> = [],  // The first that applies is used. With none, the answer is yes.
  steps: List<Step> = [],
  exits: List<Exit> = [],
  spare_die: u32? = none,  // See src/dealing.stet.
}

// The die that decides its answer, if it's the stage at `index`.
pub inline fn Stage.die(self, seed: u32, index: Int) -> u32 {
  @spare_die else dice.stage_die(seed, index)
}

pub data Case {
  title: Text = "",
  offer: Amount = 0,
  fee_rate: Rate = 0,  // on the offer, and until a stage changes it
  terms: Terms = Terms {},
  affordable_loss: Amount? = none,
  unaffordable_dollar: Count? = none,  // only given along with an affordable loss
  yearly_discount: Rate = 0,
  discount_source: Source? = none,  // none if the case has no line on waiting
  stages: List<Stage> = [],
  endings: List<Text> = [""],
}

pub fn Case.counts_hardship(self) -> Bool { @unaffordable_dollar is not none }

// If the case doesn't count hardship, there's none, so worth is just what the client keeps.
pub fn Case.hardship(self) -> Hardship {
  (some(affordable), some(count)) = (@affordable_loss, @unaffordable_dollar) else return Hardship {}
  Hardship { affordable, count }
}

// Whether delays can cost anything, as the case was written or once its rate of 0% is moved.
pub fn Case.prices_waiting(self) -> Bool { @yearly_discount > 0 or @discount_source is not none }

// Whether every exit goes to a later stage or to an ending of its own.
pub fn Case.leads_onward(self) -> Bool {
  claim result == every index, stage in @stages {
    every exit in stage.exits { exit.to.is_from(index + 1) }
  }

  for index, stage in @stages {
    if not stage.exits.all(exit => exit.to.is_from(index + 1)) { return false }
  }

  true
}

// No future's total in the account can be more than this.
pub fn Case.highest_total(self, account: Account) -> Int {
  claim result == most_added(@stages, account)

  @stages.sum(stage => stage.steps.sum(step => step.action.most_added(account)))
}

pub spec fn most_added(stages: [Stage], account: Account) -> Int {
  stages.sum(stage => stage.steps.sum(step => step.action.most_added(account)))
}

// The ending of a future that gets past the last stage.
pub const last_ending = 0

pub data Future {
  recovery: Amount = 0,
  costs: Amount = 0,
  hourly_fees: Amount = 0,
  owed_to_other_side: Amount = 0,
  delay: Amount = 0,  // in tenths of a month
  fee_rate: Rate = 0,
  ending: Size = last_ending,
}
