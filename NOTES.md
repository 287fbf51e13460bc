# Notes

## Rules that always hold

Who may see and do what:

- A **landlord** sees only their own apartments. They see each visitor as a number, with a date, a
  limit and objections, and never a name, a way to reach them or an agent's note. Someone who isn't
  signed in sees nothing.
- **Agents** are trusted staff, who share every apartment and visitor. Only they add apartments, log
  viewings and close callbacks. Any agent chooses a new apartment's landlord, may try out an offer,
  and can invite, disable or enable a landlord.
- An **admin** is an agent who also gives out roles. Only an admin changes an apartment's landlord,
  and only while it has no offer out.
- Someone who has an apartment can't be made an agent or an admin, and an agent can't be given one.
- Every offer that's out was saved by that apartment's present landlord, and by nobody on their
  behalf. Only they or an admin withdraws it, and not if it has changed since they saw it. Viewings
  and final noes stay.
- A landlord can reach every control, in any window from 320 by 320 up, however many visitors there
  are.

Objections, offers and callbacks:

- A visitor never gains an objection that no agent typed, ticked or picked, and never loses one that
  no agent removed. So a correction saves just what its agent added or removed, and keeps what
  others did meanwhile, with no question. One that both added appears once.
- A visitor is listed only when the rent is within their limit, or equals it, and every objection of
  theirs is fixed. Only a visitor who is listed can sign or give a final no.
- An offer only fixes what's on the checklist or in that apartment's log, and never "Too small",
  "Location" or "No elevator". Its rent is never above the asking rent, and nor is a lease's.
- A callback can't be closed against an offer that has since changed or been withdrawn, even if the
  same terms were then saved again. If that has happened since an agent's tab first listed the
  visitor, the agent is stopped once, and told to go over the new terms. No name or contact is kept
  on the device for this.
- A final no outlasts a better offer, unless an agent reopens that callback. What a lease or a final
  no was agreed on is never rewritten.
- An apartment never has two leases. While it's leased, nobody else is called back, it takes no new
  viewing, offer, price or mark, and its offer can't be withdrawn. Each refusal names the lease.

Prices, and marks of "Won't do":

- They're the landlord's alone. Nobody else reads or sets them, and nothing that anyone else is
  sent, even a refusal, depends on them. They're erased for good when the apartment is deleted or
  moves to another landlord.
- Changing one doesn't change the offer, so it stops no callback, withdrawal or deletion. An old tab
  can't overwrite a newer one unseen.
- No offer that's out has a fix that its landlord won't do. An offer that has one is refused, and a
  fix in the offer that's out can't be marked. A copy gives such a fix its price without its mark,
  and the landlord is told.
- Only the landlord of both apartments copies prices from one to the other. A copy never changes a
  price or a mark that was already there, or anything about the apartment that it's copied from.
  One that's refused says why, and changes nothing.
- The cheapest offer wins as many as it says, and no offer of priced fixes wins enough for less.

## Other rules

Accounts and apartments:

- Anyone can create an account. They start as a landlord, with nothing to see until an agent adds
  an apartment for them. A landlord's invitation can't be withdrawn while they have one.
- While a disabled landlord's offer is out, it can still be signed. Until it is, the apartment's
  screen and its callback list warn agents, and say that an admin can withdraw it.
- An apartment isn't deleted if it has changed since it was seen, apart from a visitor's name,
  contact or note, or a missed call. Its viewings, offer and lease go with it.
- The home screen's cards, the Callbacks screen's headings and "Copy prices from…" show an
  apartment's whole description under its address.

Viewings:

- A viewing can't be dated on a day that hasn't begun anywhere.
- One name with one phone number or email can be logged only once for an apartment. Capitals,
  spacing and a number's punctuation don't count, but a country code does.
- Typed objections that differ only in capitals, spacing or unseen marks count as the same.
- Under "Anything else", Enter adds just what was typed, and does nothing in an empty field. An
  earlier objection is suggested, but only taken by the pointer or the arrow keys.
- A half-written viewing is kept on the agent's device until it's saved or canceled, or their
  session ends.
- An open viewing shows others' changes to its objections as they're saved, so taking back an
  unsaved tick leaves the box ticked if another agent has saved the same. A clash over any other
  field is asked about.

Offers and callbacks:

- Rents are whole dollars a month. Asking less than a lease's rent is refused in words that give it.
- A callback list follows the log, so a visitor who is logged after an offer is saved can join it.
- "No answer" leaves a callback open. Other agents see it until the offer changes.
- Any agent can reopen a closed callback, correct that visitor's name and contact, or delete the
  viewing behind a final no. Nothing on the screen shows that they did.
- After an admin withdraws an offer, its landlord's screen says that the agency did, and on what
  day, until they save another. Withdrawing while no offer is out changes nothing.
- The landlord's count, suggestions and cheapest offer leave out visitors who gave a final no.
- On a desk, the banner with the count is under 300 pixels tall: above 35 visitors its windows
  shrink and lose their numbers, and a long list of unpriced fixes scrolls. In a narrower window it
  stays in view, unless that's under 500 pixels tall.

Prices and marks:

- A fix has a one-off cost and a monthly cost, in whole dollars from 0 to 1,000,000. With one filled
  in, the other counts as 0. With neither, it's unpriced, which isn't the same as free: an offer's
  cost is then "at least" the rest, and the fix is named.
- Only a fix that an offer could have can be priced or marked. Its price or mark outlasts its
  objection's leaving the log, can still be copied, and applies if that's raised again, in any
  capitals. Until then, a typed fix that's still ticked, and isn't in the offer that's out, counts as
  unpriced.
- A mark, whether it's made by hand or copied, unticks its fix and keeps it from being ticked. The
  price stays, for if the mark is undone. In another window where the fix was already ticked, the
  figures leave it out, and that offer can't be saved until it's unticked.
- Each suggestion names its fixes, and shows the landlord its first-year cost. Neither the
  suggestions nor "Meet needs" uses a marked fix. The chart says "Needs a fix you won't do" of a
  visitor whom only that rules out, and who still counts in "of 7 visitors".
- Choosing the cheapest offer saves nothing. "Visitors to win" starts at 1, and does again when the
  offer is saved or withdrawn. Beside it is named each unpriced fix of a visitor whom nothing else
  rules out.
- The cheapest offer's ties go to more visitors, then the higher rent, then fewer fixes, then the
  alphabetical order of the objections. That ignores capitals and accents, and puts "Job 10" before
  "Job 2".
- "Copy prices from…" lists the landlord's other apartments, newest first, and isn't shown if there
  are none. A leased one has the day of its lease, since a re-let is a new apartment at the same
  address.
- A copy is made once, so later changes to either apartment don't reach the other. The landlord is
  told how many fixes got a price or a mark, or that there was nothing to copy.
