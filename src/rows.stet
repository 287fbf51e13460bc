// The rows that the server saves. A form shows the message that follows each `where`.
import time
import server/store
import ../share/contacts { Name, Note, Reach }
import ../share/matching { Needs, Terms }
import ../share/money { Rent }
import ./spelling { plain }

// ## Apartments

pub type Address = Text
  where not it.is_blank() and it.char_count() <= 100, "Enter an address of up to 100 characters."

pub type Description = Text where it.char_count() <= 200, "Keep the description to 200 characters."

pub data Listing { address: Address, description: Description, asking_rent: Rent }

// `last_visitor` is the highest number that a visitor has had, so that none is given twice.
pub data Apartment { landlord_id: Text, listing: Listing, last_visitor: Int = 0 }

pub data ApartmentIndexes { landlord: store.Index<Text> }

pub ApartmentIndexes is store.Indexes<Text, Apartment> {
  fn add_keys(edit self, _id: Text, apartment: Apartment) { @landlord.add(apartment.landlord_id) }
}

// ## Viewings

// The apartment's id and the visitor's number.
pub type VisitorKey = (Text, Int)

// Nothing in this says who the visitor is.
pub data Viewing { agent_id: Text, viewed_on: time.Date, needs: Needs }

// What only agents may know about a visitor.
pub data Contact { name: Name, reach: Reach, note: Note }

// ## Offers

// `terms` is none while nothing is on offer. `revision` goes up with each change, so an offer that
// was changed and changed back still counts as changed. `saved_at` is when it was saved or
// withdrawn.
pub data Offer {
  revision: Int = 0,
  terms: Terms? = none,
  saved_at: Moment = Moment.epoch(),
  is_withdrawn_by_agency: Bool = false,
}

// A key is the apartment's id and a fix's plain spelling. One copy can bring many marks, and this
// lets each be checked without going through the whole offer.
pub data OfferIndexes { fix: store.Index<(Text, Text)> }

pub OfferIndexes is store.Indexes<Text, Offer> {
  fn add_keys(edit self, id: Text, offer: Offer) {
    claim every key: (Text, Text) {
      @fix.has(key)
        == ((old @fix).has(key)
          or (key.0 == id
            and offer.terms is some(terms)
            and terms.fixes.any(fix => plain(fix) == key.1)))
    }

    terms = offer.terms else return
    for done, fix in terms.fixes {
      invariant every key: (Text, Text) {
        @fix.has(key)
          == ((old @fix).has(key)
            or (key.0 == id and terms.fixes[..done].any(it => plain(it) == key.1)))
      }

      @fix.add((id, plain(fix)))
    }
  }
}

// ## Callbacks

// A signed lease or a final no, with the offer that it answered.
pub data Closing {
  visitor: Int,
  offer_revision: Int,
  terms: Terms,
  agent_id: Text,
  closed_at: Moment,
}

// The latest call that a visitor didn't answer.
pub data MissedCall { offer_revision: Int, agent_id: Text, called_at: Moment }
