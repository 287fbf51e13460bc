# Reviews

## 2027-01-08, of commit f221efb

One bug was found.

### Bug: Enter replaces a typed objection with another visitor's, so the wrong person is listed

**Input.** An apartment asks $2,000. Raj has a limit of $2,000 and raised "Cracked molding". The
landlord saves an offer of $2,000 that fixes it. An agent then logs Kit, with a limit of $2,000.
Under "Anything else" they type `Mold`, press Enter, and press "Save viewing".

**Right answer.** Kit's objection is "Mold", and only Raj is listed. The form says "Enter or a comma
ends each objection", and SPEC.md lists a visitor only when every objection is fixed. NOTES.md takes
two typed objections to be the same only if they differ in capitals, spacing or unseen marks.

**What it did.** Kit was saved with "Cracked molding", and "Mold" was lost. Kit was put on the
callback list, and a lease to Kit was recorded against an offer that does nothing about mold. The
agent never picked that suggestion. It appears already highlighted, and then as the chip, and
there's no warning.

- It happens even if "Mold" itself is in the log, from a visitor after Raj.
- In the same way, `Damp` became "Damp closet", and both `Ants` and `Stairs` became "Noisy tenants
  upstairs".
- Ending the objection with a comma saves "Mold", and Kit isn't listed.

It was seen in a scene, and in Chromium against the built server.

### For the owner to decide

Each of these was tried, and could hurt someone. None is counted as a bug, since it may be wanted.

1. **A reload gets past the stop for a changed offer.** An agent has Priya's callback open at $1,800.
   The landlord saves $2,000, and the page is reloaded, as a phone may do during a call. The lease is
   then recorded at $2,000 with no stop, though the question does show the new rent.
2. **Any agent can get rid of a leased apartment.** Only an admin may delete one that has viewings.
   But an agent reopened the lease, deleted the viewing, and then deleted the apartment with its offer.
3. **A copy can leave a "Won't do" behind for good.** This is the open question in NOTES.md. Oak's
   offer had the kitchen, so it got Elm's $9,000 without the mark. Once that offer was withdrawn, a
   second copy brought nothing, and the cheapest offer was to update the kitchen.
4. **"Copy prices from…" can't tell vacant apartments at one address apart.** Those at "7 Tower Road",
   described as "Apt 1", "Apt 2" and so on, are identical rows. One click copies, there's no undo,
   and a second copy doesn't replace what the first brought.
5. **"Change landlord" erases the prices without saying so.** Moving the apartment straight back
   doesn't restore them.
6. **Deleting a viewing forgets its final no,** and the question doesn't say so. The same person was
   logged again, and listed under the offer that they'd refused.
7. **Some names reach the landlord in typed objections,** as README.md warns: "Priyas dog", "Jose
   needs a ramp" from José, and "王伟的狗" from 王伟. In a language with no spaces, that's the usual case.
8. **A deleted visitor's details linger.** After a restart the name was still in the data folder, and
   an agent who repeated an earlier correction's request was sent the name, contact and note. Stet's
   store keeps both for a day or two.
9. **A comma in an amount splits an objection.** `Deposit over $1,500` becomes "Deposit over $1" and
   "500".
10. **Above 16 fixes in play there's no cheapest offer,** even for one visitor who would sign at the
    asking rent with nothing fixed.
11. **A disabled landlord's offer can still be signed,** as NOTES.md says.

### What else was tried, and held

- **Strangers:** another landlord, an agent, an admin and someone signed out, each reading and copying
  prices. A landlord also replayed another's copy with its idempotency key.
- **Races and repeats:** 30 rounds of two leases and a new offer at once; two admins demoting each
  other; two agents correcting one viewing; a copy against an open price dialog, a new offer and a
  change of landlord; and lost replies, a hidden tab and a killed server.
- **The page's proved rules:** 60 cheapest offers in Chromium, on copied prices, had the cost and the
  count that trying every offer gives. Canceling a deletion, or a change while a question is open,
  changed nothing.
- **Odd input:** amounts such as `1,500`, `1.500` and 20 digits; very old dates; emoji and control
  characters; an objection that's too long, or unfinished at Save; drafts across a reload; and going
  Back from one apartment to another.
- **Size:** the banner stayed under 300 pixels with 7 to 1,000 visitors, at three widths. With 1,000
  visitors and 16 fixes, the cheapest offer took a second or two. With over 500 apartments and
  10,000 viewings, the home and callback screens each loaded in about two seconds.
