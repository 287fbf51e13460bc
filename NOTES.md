# Notes

## Open questions
The brief is silent on these. Each says what the app does today.

- **May an admin withdraw a landlord's offer?** No. So a disabled landlord's offer can still be
  signed. And if an apartment goes to the wrong account, which then saves an offer, the agency can
  only get it back by deleting it, log and all.
- **Should a closed callback fix who the visitor is?** It doesn't. Any agent can change a tenant's
  name and contact to anyone's, or delete the viewing behind a final no and log that visitor again.
  Nothing on the screen shows that it was done, or that a callback was reopened.
- **May a leased apartment's asking rent go below its lease?** No. The agent is told to have the
  landlord lower the offer, which needs the lease to be reopened first.
- **Is a final no still final when the offer gets better?** Yes. That visitor is never listed again
  for that apartment, unless an agent reopens their callback to correct a mistake.
- **Does an apartment belong to one agent?** No. The app serves one agency, whose agents cover for
  each other, so every agent works on every apartment.
- **May an agent save an offer for a landlord who phones it in?** No. It's the landlord's money. But
  nothing stops an agent from joining under a second address, and moving an apartment that has no
  offer to that account. Leaving changes of landlord to admins would.
- **Can every objection be fixed?** No. "Too small", "Location" and "No elevator" can be recorded,
  but no offer can claim to fix them, so a visitor who raised one is never listed.
- **May agents type their own objections, which the landlord reads?** Yes. A new one is refused if
  it has a word of that visitor's name. But a nickname, someone else's name, a phone number or a
  name that's run into other words gets through. Only keeping to the checklist would stop those.
- **What happens when a tenant moves out?** An agent adds the apartment again, with an empty log.
- **Which currency?** Rents are whole dollars a month.

## Rules that always hold
Who may see and do what:

- A **landlord** sees only their own apartments. They see each visitor as a number, with a date, a
  limit and objections, and never a name, a way to reach them or an agent's note.
- Only an apartment's landlord saves or withdraws its offer.
- An **agent** sees every apartment and visitor. Only agents add apartments, log viewings and close
  callbacks. They may try out an offer, and invite landlords.
- An **admin** is an agent who also gives out roles.
- Someone who has an apartment can't be made an agent or an admin, and an agent can't be given one.
- Someone who isn't signed in sees nothing.

Offers and callbacks:

- A visitor is listed only when the rent is within their limit and every objection of theirs is
  fixed. A rent that equals their limit is within it.
- A callback can't be closed against an offer that has since changed or been withdrawn, even if it
  was then changed back.
- Only a visitor who is listed can sign or give a final no.
- An apartment never has two leases. While it's leased, nobody else is called back, and it takes no
  new viewings or offers.
- What a lease or a final no was agreed on is never rewritten.
- An offer's rent is never above the asking rent.
- A fix can only be added to an offer if its objection is on the checklist or in that apartment's
  log.

## Other rules
- Anyone can create an account. They start as a landlord, with nothing to see until an agent adds
  an apartment for them.
- A callback list follows the log, so a visitor who is logged after an offer is saved can join it.
- If the offer has changed since an agent's page first listed a visitor, the agent is stopped once,
  and told to go over the new terms with them. A page that's reloaded starts from the offer that it
  then shows.
- Saving the same terms again isn't a change, and stops no callback.
- The landlord's count and suggestions leave out visitors who gave a final no.
- "No answer" leaves a callback open. Other agents see it until the offer changes.
- Any agent can reopen a closed callback. Reopening a signed one removes the lease.
- A visitor's limit and objections can't be edited or respelled while their callback is closed, and
  the viewing of one who signed can't be deleted.
- A half-written viewing is kept on the agent's device until it's saved or canceled, or their
  session ends.
- A viewing can't be dated on a day that hasn't begun anywhere.
- One name with one phone number or email can be logged only once for an apartment. Capitals,
  spacing and a number's punctuation don't count, but a country code does.
- A visitor keeps their number, and a deleted visitor's isn't given again.
- Typed objections that differ only in capitals, spacing or unseen marks count as the same.
- An agent can change an apartment's landlord while it has no offer out.
- An agent can delete an apartment that has no viewings. Only an admin can delete any other, and its
  viewings, offer and lease go with it.
- Any agent can disable a landlord's account, or enable one, even if an admin disabled it.
- A landlord's invitation can't be withdrawn while they have an apartment.
