// A landlord's offer, which an admin can withdraw too. Each mutation takes the revision that the
// caller's screen showed, so that an old tab can't replace a newer offer unseen.
import calls { Seen }
import server/backend { Tx, User }
import ../share/matching { Terms }
import ../share/money { dollars }
import ../share/objections { is_fixable }
import ./access { Caller }
import ./roles { Role }
import ./rows { Offer }
import ./state { State }

const changed_elsewhere = "Your offer was changed in another window. Check it, and try again."
const changed_since_seen = "The offer has changed since you saw it. Check it, and try again."

export mutation save(
  _: User,
  edit db: State,
  edit tx: Tx,
  id: Text,
  seen_revision: Seen<Int>,
  terms: Terms,
) {
  claim succeeds
    == (is_theirs(old db, tx.user_id, id)
      and may_revise(old db, id, seen_revision.value)
      and terms.rent <= ((old db).apartments.row(id)?.listing.asking_rent else 0)
      and every fix in terms.fixes { is_fixable(fix) and (old db).knows(id, fix) }
      and every fix in terms.fixes { not (old db).prices.get(id, fix).wont_do })
  claim if succeeds { db.offers.row(id)?.terms == matching.tidied(terms) }
  claim differs_only_in_offer(db, old db, id)
  claim if (old db).offers.row(id)?.terms == matching.tidied(terms) { identical(db, old db) }

  asking_rent = access.apartment_to_offer(db, Caller.of_change(tx), id).listing.asking_rent
  access.check_vacant(db, id)
  seen_revision.check_unchanged(db.offer(id).revision, changed_elsewhere)
  if terms.rent > asking_rent {
    fail calls.invalid("An offer can't be above the asking rent of {dollars(asking_rent)}.")
  }

  if terms.fixes.first_where(fix => not is_fixable(fix)) is some(fix) {
    fail calls.invalid("“{fix}” isn't something that an offer can fix.")
  }

  known = db.known_objections(id)
  if terms.fixes.first_where(fix => not known.has(fix)) is some(fix) {
    fail calls.invalid("No viewing has the objection “{fix}” now. Untick it, and save again.")
  }

  if db.prices.find_marked(id, terms.fixes) is some(at) {
    fix = terms.fixes[at]
    fail calls.invalid(
      "You've marked “{fix}” as something you won't do. Untick it, and save again."
    )
  }

  revise(edit db, id, matching.tidied(terms), tx.now)
}

export mutation withdraw(_: User, edit db: State, edit tx: Tx, id: Text, seen_revision: Seen<Int>) {
  claim succeeds
    == ((is_theirs(old db, tx.user_id, id) or tx.role >= Role.admin.rank())
      and may_revise(old db, id, seen_revision.value))
  claim if succeeds { db.offers.row(id)?.terms is none }
  claim differs_only_in_offer(db, old db, id)
  claim if (old db).offers.row(id)?.terms is none { identical(db, old db) }

  // The landlord's notice comes from these.
  claim if succeeds and (old db).offers.row(id)?.terms is not none {
    db.offers.row(id) is some(saved)
      and saved.is_withdrawn_by_agency != is_theirs(old db, tx.user_id, id)
      and saved.saved_at == tx.now
  }

  is_by_agency = access.withdrawer(db, Caller.of_change(tx), id) is :agency
  access.check_vacant(db, id)
  if_changed = if is_by_agency { changed_since_seen } else { changed_elsewhere }
  seen_revision.check_unchanged(db.offer(id).revision, if_changed)
  revise(edit db, id, none, tx.now, is_withdrawn_by_agency: is_by_agency)
}

spec fn is_theirs(db: State, user_id: Str, id: Str) -> Bool {
  db.apartments.row(id)?.landlord_id == user_id
}

// The apartment is vacant, and the caller's screen is up to date.
spec fn may_revise(db: State, id: Str, seen_revision: Int) -> Bool {
  db.apartments.row(id) is not none
    and db.leases.row(id) is none
    and seen_revision == (db.offers.row(id)?.revision else 0)
}

spec fn differs_only_in_offer(db: State, was: State, id: Str) -> Bool {
  db.offers.differs_only_at(was.offers, id) and identical(db, State { ..was, offers: db.offers })
}

// A new revision stops the calls that agents are making, so saving the same terms mustn't make one.
fn revise(
  edit db: State,
  id: Str,
  terms: Terms?,
  now: Moment,
  is_withdrawn_by_agency: Bool = false,
) {
  claim if terms == (old db).offers.row(id)?.terms { identical(db, old db) }

  offer = db.offer(id)
  if terms == offer.terms { return }
  db.offers.put(id, Offer {
    revision: offer.revision + 1,
    terms,
    saved_at: now,
    is_withdrawn_by_agency,
  })
}
