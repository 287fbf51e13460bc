# Notes

## Open questions
There are none.

## Rules that always hold
Who may see and do what:

- A **landlord** sees only their own apartments. They see each visitor as a number, with a date, a
  limit and objections, and never a name, a way to reach them or an agent's note.
- A landlord can reach every control, in any window from 320 by 320 up, however many visitors there
  are.
- Every offer that's out was saved by that apartment's present landlord. Nobody saves one on their
  behalf, even if they phone it in.
- Only its landlord or an admin withdraws an offer, and not if it has changed since they saw it.
  Viewings and final noes stay.
- **Agents** are trusted staff, who share every apartment and visitor. Only agents add apartments,
  log viewings and close callbacks. They may try out an offer, and invite landlords.
- A new apartment's landlord needs no approval, since agents are trusted. Any agent chooses it.
- An **admin** is an agent who also gives out roles, and can take an apartment back.
- Only an admin changes an apartment's landlord, and only while it has no offer out.
- Someone who has an apartment can't be made an agent or an admin, and an agent can't be given one.
- Someone who isn't signed in sees nothing.

Objections, offers and callbacks:

- A visitor never gains an objection that no agent typed, ticked or picked, and never loses one that
  no agent removed.
- A visitor is listed only when the rent is within their limit and every objection of theirs is
  fixed. A rent that equals their limit is within it.
- A callback can't be closed against an offer that has since changed or been withdrawn, whoever
  withdrew it, even if the same terms were then saved again.
- An agent's tab never closes a callback against an offer that has changed since it first listed
  that visitor, without stopping them once.
- Only a visitor who is listed can sign or give a final no.
- A final no outlasts a better offer. That visitor isn't listed again for that apartment, unless an
  agent reopens their callback.
- An apartment never has two leases. While it's leased, nobody else is called back, it takes no new
  viewings or offers, and its offer can't be withdrawn.
- What a lease or a final no was agreed on is never rewritten.
- An offer's rent is never above the asking rent, and nor is a lease's.
- No offer fixes "Too small", "Location" or "No elevator", so a visitor who raised one is never
  listed.
- A fix can only be added to an offer if its objection is on the checklist or in that apartment's
  log.

Prices, and marks of "Won't do":

- They're the landlord's alone. Nothing that anyone else is sent, even a refusal, depends on them.
  Agents and admins can neither read nor set them, and try out offers without them.
- Changing one doesn't change the offer, so it stops no callback, withdrawal or deletion.
- An old tab can't overwrite a newer one unseen, and none changes while the apartment is leased.
- They're erased for good when the apartment is deleted or moves to another landlord.
- No offer that's out has a fix that its landlord won't do. An offer that has one is refused, and a
  fix in the offer that's out can't be marked.
- The cheapest offer wins as many as it says, and no offer of priced fixes wins enough for less.
- Only the landlord of both apartments copies prices from one to the other, and not into a leased
  one. Nobody gets or learns another landlord's prices by copying.
- Copying never changes a price or a mark that was already there, or anything about the apartment
  that it's copied from. A copy that's refused says why, and changes nothing.
- A copy gives a fix in the offer that's out its price without its mark, and the landlord is told.

## Other rules
- Anyone can create an account. They start as a landlord, with nothing to see until an agent adds
  an apartment for them.
- A callback list follows the log, so a visitor who is logged after an offer is saved can join it.
- An agent who is stopped for a changed offer is told to go over the new terms with the visitor. The
  stop outlasts a reload, and leaving the site and coming Back, and no visitor's name or contact is
  kept on the device for it. README.md gives its limits.
- After an admin withdraws an offer, its landlord's screen for that apartment says that the agency
  did, and on what day, until they save another. The notice ends for good if the apartment moves to
  another landlord. Withdrawing while no offer is out changes nothing.
- Saving the same terms again isn't a change, and stops no callback.
- The landlord's count and suggestions leave out visitors who gave a final no.
- "No answer" leaves a callback open. Other agents see it until the offer changes.
- What a lease rules out is refused in words that name the lease. For an asking rent that's too low,
  they give its rent.
- Any agent can reopen a closed callback. Reopening a signed one removes the lease.
- A visitor's limit and objections can't be edited or respelled while their callback is closed, and
  the viewing of one who signed can't be deleted.
- Any agent may correct a closed visitor's name and contact, or delete the viewing behind a final
  no. Nothing on the screen shows that it was done, or that a callback was reopened.
- A half-written viewing is kept on the agent's device until it's saved or canceled, or their
  session ends.
- A viewing can't be dated on a day that hasn't begun anywhere.
- One name with one phone number or email can be logged only once for an apartment. Capitals,
  spacing and a number's punctuation don't count, but a country code does.
- A visitor keeps their number, and a deleted visitor's isn't given again.
- Agents may type their own objections, which the landlord reads. A new one is refused if it has a
  word of that visitor's name, and README.md says what gets past that.
- Under "Anything else", Enter adds just what was typed, as a comma does, and does nothing in an
  empty field. An earlier objection is suggested, but only taken by the pointer or the arrow keys.
- Saving a corrected viewing changes just the objections that this agent added or removed, and keeps
  what others did meanwhile, with no question. One that both added appears once. If the result fails
  any check, nothing is saved. A clash over any other field is asked about.
- An open viewing shows others' changes to its objections as they're saved. Taking back a tick that
  isn't saved yet leaves the box ticked if another agent has saved the same.
- Typed objections that differ only in capitals, spacing or unseen marks count as the same.
- An agent can delete an apartment that has no viewings. Only an admin can delete any other, and its
  viewings, offer and lease go with it, however large the log is. It's refused if the apartment has
  changed since they saw it. A visitor's name, contact or note, or a missed call, doesn't count.
- Any agent can disable a landlord's account, or enable one, even if an admin disabled it.
- A disabled landlord's offers stay out, and can be signed. The apartment's screen and its callback
  list tell agents that the account is disabled, and that an admin can withdraw the offer. That
  warning goes when the account is enabled, or the offer is withdrawn or signed.
- A landlord's invitation can't be withdrawn while they have an apartment.
- On a desk, the banner with the count is under 300 pixels tall. Above 35 visitors its windows
  shrink to fit, and lose their numbers. A list of unpriced fixes that's too long for it scrolls.
- In a narrower window the banner stays in view, unless the window is under 500 pixels tall. Then it
  scrolls away with the page.
- The home screen's cards, the Callbacks screen's headings and "Copy prices from…" show an
  apartment's whole description, if it has one, under its address.
- A re-let is a new apartment, which an agent adds with an empty log.
- Rents are whole dollars a month.

Prices and costs:

- A fix has a one-off cost and a monthly cost, in whole dollars from 0 to 1,000,000. With one filled
  in, the other counts as 0. With neither, it's unpriced, which isn't the same as free.
- Only a fix that an offer could have can be priced or marked. Its price or mark outlasts its
  objection's leaving the log, and applies if that's raised again, even in other capitals. Until
  then, a typed fix that's still ticked, and isn't in the offer that's out, counts as unpriced.
- A marked fix keeps its price, which applies again if the mark is undone.
- A marked fix can't be ticked, and marking one unticks it. In another window where it was already
  ticked, the figures leave it out, and that offer can't be saved until it's unticked.
- The landlord's suggestions and "Meet needs" never use a marked fix. Their chart says "Needs a fix
  you won't do" of a visitor whom only that rules out, and who still counts in "of 7 visitors".
- An offer's first-year cost is twelve months of the cut from the asking rent, plus each fix's
  one-off cost and twelve of its monthly cost. With an unpriced fix it's "at least" that, and the
  fix is named. Each suggestion names its fixes, and shows the landlord this cost.
- The cheapest offer has the lowest first-year cost of those that win as many visitors as the
  landlord picks. It uses only priced fixes that aren't marked, and leaves out final noes. Choosing
  it saves nothing. The number starts at 1, and does again when the offer is saved or withdrawn.
- Its ties go to more visitors, then the higher rent, then fewer fixes, then the alphabetical order
  of the objections. That ignores capitals and accents, and puts "Job 10" before "Job 2".
- If no offer wins enough, the screen says the most that one can. Either way, it names each unpriced
  fix of a visitor whom no offer can win until that's priced, unless something else rules them out.
- A fix is in play if it's raised by someone whom priced fixes could win. Above 16 of those there's
  no cheapest offer, and the landlord is asked to mark some.

Copying prices:

- "Copy prices from…" lists the landlord's other apartments, newest first, and isn't shown if there
  are none. A leased one has the day of its lease, since a re-let has the same address.
- Each fix that has neither a price nor a mark here gets what it has there, even if its objection
  has since left the log there. Later changes to either apartment don't reach the other.
- Checklist fixes are copied even if nobody here has raised them. A typed one is copied only if its
  objection is in this apartment's log or offer, in any capitals.
- A fix that gets a mark is unticked, as if it had been marked by hand.
- The landlord is told how many fixes got a price or a mark, or that there was nothing to copy.
