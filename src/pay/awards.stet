// What an offer's terms come to, for one rider.
import ./offers { Amount, Offer }
import ./times { Minute }

// A bonus whose conditions the rider met.
pub data Award {
  offer: read Offer,
  amount: Amount,
  stretch: Stretch,
  earned_at: Minute,  // This decides which day it belongs to.
  explanation: Text,
}

// The work that a bonus is for: the time from `from` to `to`, and the orders that were accepted in
// it, which are `orders[first..end]` of the rider's Work.
pub data Stretch { from: Minute, to: Minute, first: Int, end: Int }

pub fn rupiah(amount: Int) -> Text { "Rp {amount.with_commas()}" }
