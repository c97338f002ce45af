// The job that one caller is bargaining over, and the offers that are open to them.
import ./job { Job }
import ./offers { Quote }
import ./plan { Plan }
import ./refusal { Refusal }
import ./state { Original }

// What the offers are for: a job, and if this is a move, the booking that it would replace.
pub data Goal { job: Job, replaces: Original? = none }

// Offers are numbered from `first_number`. A number is never used twice, so that a caller who
// answers an earlier round can't get an offer that they didn't mean.
// It can't be copied, so spent offers can't be brought back from a copy.
pub unique type Negotiation {
  pub readonly goal: Goal? = none,
  pub readonly offers: List<Plan> = [],
  pub readonly first_number: Size = 1,
}
  claim @offers.is_empty() or @goal is not none

pub fn Negotiation.new() -> Negotiation { Negotiation {} }

pub spec fn Negotiation.open_offer(self, number: Int) -> Plan? {
  if @first_number <= number < @first_number + @offers.size {
    @offers[number - @first_number]
  } else {
    none
  }
}

pub spec fn Negotiation.is_moving(self) -> Bool {
  @goal is some(goal) and goal.replaces is not none
}

// Whether all the numbers that `earlier` had given out are now spent.
pub spec fn Negotiation.has_withdrawn(self, earlier: Negotiation) -> Bool {
  @first_number >= earlier.first_number + earlier.offers.size
}

pub fn Negotiation.offer(self, number: Int) -> Plan {
  claim succeeds == (@first_number <= number < @first_number + @offers.size)
  claim if succeeds { result == @offers[number - @first_number] }

  if number < @first_number {
    fail if number < 1 { Refusal.missing } else { Refusal.lapsed }
  }

  @offers.get(number - @first_number) else fail Refusal.missing
}

// Starts a new round, whose offers replace any that were open.
pub fn Negotiation.propose(edit self, goal: Goal, quote: Quote) {
  claim @goal == goal
  claim @offers == quote.offers and @first_number == old @first_number + old @offers.size

  @withdraw_offers()
  @goal = goal
  @offers = quote.offers
}

// Call this before answering a line, with how long the caller took to send it.
pub fn Negotiation.note_silence(edit self, silence: Duration, lapse: Duration) {
  claim if silence >= lapse {
    @offers.is_empty() and @first_number == old @first_number + old @offers.size
  } else {
    identical(self, old self)
  }

  if silence >= lapse { @withdraw_offers() }
}

pub fn Negotiation.end(edit self) {
  claim @offers.is_empty() and @first_number == old @first_number + old @offers.size

  @withdraw_offers()
  @goal = none
}

fn Negotiation.withdraw_offers(edit self) {
  @first_number += @offers.size
  @offers.clear()
}
