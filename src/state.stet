// What the server saves, and the rules that it follows. Rows are held in memory, and each change is
// synced to a log on disk before the reply is sent.
import server/members
import server/private_rows { Private }
import server/saved_state
import server/store
import ./roles { Role, is_agent }
import ./rows { Apartment, ApartmentIndexes, Contact, Name, Offer, Viewing, VisitorKey }

pub type State {
  pub names: store.Table<Text, Name> = store.Table(),  // by user id
  pub apartments: store.Table<Text, Apartment, store.InMemory, ApartmentIndexes> = store.Table(),
  pub viewings: store.Table<VisitorKey, Viewing> = store.Table(),
  pub contacts: store.Table<VisitorKey, Private<Contact>> = store.Table(),
  pub offers: store.Table<Text, Offer> = store.Table(),  // by apartment id
}

pub State is store.Tables

pub fn State.offer(self, id: Str) -> Offer { @offers.get(id) else Offer {} }

pub const database = saved_state.Database<State>.new()

// Users sign in with an email address that they've shown is theirs. Their session is in a cookie.
pub const store_options: saved_state.Options = saved_state.Options {
  members: members.Options {
    token_transport: :cookie,
    names: :confirmed_emails,
    // So that an admin who leaves can be removed by another. Any admin can then demote or disable
    // the rest, so say that in your README.
    top_role: Role.admin.rank(),
  },
}

pub State is saved_state.Stored {
  keeps_members = true
  keeps_jobs = true
  staff_role = Role.agent.rank()  // The lowest rank for an export that takes `Staff`.

  // This runs after every change, whichever mutation, job or sign-up made it. If a rule is broken,
  // nothing is saved. `proved require` has `stet prove` show that no mutation can break it.
  fn rules(before: State, after: State, edit tx: saved_state.Tx) {
    State { names, apartments, viewings, contacts, offers } = after
    by_agent = is_agent(tx.role)

    only_own_name = names.all_changes(before.names, (id, _, _) => id == tx.user_id)
    tx.guard_rule("only an agent can set someone else's name", only_own_name or by_agent)

    agents_keep_records = apartments.all_changes(before.apartments, (_, _, _) => by_agent)
      and viewings.all_changes(before.viewings, (_, _, _) => by_agent)
      and contacts.all_changes(before.contacts, (_, _, _) => by_agent)
    kept_records = tx.keeps_rule("only an agent changes the records", agents_keep_records)
    proved require kept_records

    same_landlord = apartments.all_changes(before.apartments, (_, was, now) => {
      was is none or now is none or was?.landlord_id == now?.landlord_id
    })

    kept_landlord = tx.keeps_rule("an apartment keeps its landlord", same_landlord)
    proved require kept_landlord

    by_landlord =
      offers.all_changes(before.offers, (id, _, _) => apartments.get(id)?.landlord_id == tx.user_id)
    kept_own_offer = tx.keeps_rule("only the landlord changes an offer", by_landlord)
    proved require kept_own_offer

    is_revised = offers.all_changes(
      before.offers,
      (id, _, _) => after.offer(id).revision > before.offer(id).revision,
    )
    kept_revised = tx.keeps_rule("each change to an offer makes a new revision", is_revised)
    proved require kept_revised
  }

  // These are about all the rows, so a new release also tests them on those that it starts with.
  fn invariants(before: State, after: State, edit checks: saved_state.Checks) {
    within_asking = after.offers.all_changes(
      before.offers,
      (id, _, _) => after.is_within_asking(id),
    )
      and after.apartments.all_changes(before.apartments, (id, was, now) => {
        was is none
          or was?.listing.asking_rent == now?.listing.asking_rent
          or after.is_within_asking(id)
      })

    kept_asking = checks.keeps_rule("an offer is never above the asking rent", within_asking)
    proved require kept_asking
  }
}

fn State.is_within_asking(self, id: Str) -> Bool {
  terms = @offer(id).terms else return true
  @apartments.get(id) is some(apartment) and terms.rent <= apartment.listing.asking_rent
}
