// The offers that are open to one caller.
import ./offers { Quote }
import ./plan { Plan }

// Offers are numbered from `first_number`. A number is never used twice, so that a caller who
// answers an earlier round can't get an offer that they didn't mean.
pub type Negotiation { pub readonly offers: List<Plan> = [], pub readonly first_number: Size = 1 }

pub fn Negotiation.new() -> Negotiation { Negotiation {} }

// Starts a new round, whose offers replace any that were open.
pub fn Negotiation.propose(edit self, quote: Quote) {
  @first_number += @offers.size
  @offers = quote.offers
}
