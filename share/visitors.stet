// What a landlord knows of the visitors, and the count that their page works out from it. It's here
// so that src/counts.stet can prove that it agrees with the server's callback list.
import time
import ./matching { Needs, Terms, wins }

pub data Visitor { key number: Int, viewed_on: time.Date, needs: Needs, said_no: Bool }

// No offer wins back someone who has given a final no.
pub fn prospects(visitors: [Visitor]) -> List<Needs> {
  visitors.filter(visitor => not visitor.said_no).map(visitor => visitor.needs)
}

pub fn won(terms: Terms, everyone: [Needs]) -> Int { everyone.count(needs => wins(terms, needs)) }
