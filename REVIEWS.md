# Reviews

## 2027-01-08, of commit f221efb

One bug was found.

### Bug: Enter replaces a typed objection with another visitor's, so the wrong person is listed

**Input.** An apartment asks $2,000. Raj has a limit of $2,000 and raised "Cracked molding". The
landlord saves an offer of $2,000 that fixes it. An agent then logs Kit, with a limit of $2,000.
Under "Anything else" they type `Mold`, press Enter, and press "Save viewing".

**Right answer.** Kit's objection is "Mold", and only Raj is listed. The form says "Enter or a comma
ends each objection", and SPEC.md lists a visitor only when every objection is fixed. NOTES.md takes
two typed objections to be the same only if they differ in capitals, spacing or unseen marks.

**What it did.** Kit was saved with "Cracked molding", and "Mold" was lost. Kit was put on the
callback list, and a lease to Kit was recorded against an offer that does nothing about mold. The
agent never picked that suggestion. It appears already highlighted, and then as the chip, and
there's no warning.

- It happens even if "Mold" itself is in the log, from a visitor after Raj.
- In the same way, `Damp` became "Damp closet", and both `Ants` and `Stairs` became "Noisy tenants
  upstairs".
- Ending the objection with a comma saves "Mold", and Kit isn't listed.

It was seen in a scene, and in Chromium against the built server.

### For the owner to decide

Each of these was tried, and could hurt someone. None is counted as a bug, since it may be wanted.

1. **A reload gets past the stop for a changed offer.** An agent has Priya's callback open at $1,800.
   The landlord saves $2,000, and the page is reloaded, as a phone may do during a call. The lease is
   then recorded at $2,000 with no stop, though the question does show the new rent.
2. **Any agent can get rid of a leased apartment.** Only an admin may delete one that has viewings.
   But an agent reopened the lease, deleted the viewing, and then deleted the apartment with its offer.
3. **A copy can leave a "Won't do" behind for good.** This is the open question in NOTES.md. Oak's
   offer had the kitchen, so it got Elm's $9,000 without the mark. Once that offer was withdrawn, a
   second copy brought nothing, and the cheapest offer was to update the kitchen.
4. **"Copy prices from…" can't tell vacant apartments at one address apart.** Those at "7 Tower Road",
   described as "Apt 1", "Apt 2" and so on, are identical rows. One click copies, there's no undo,
   and a second copy doesn't replace what the first brought.
5. **"Change landlord" erases the prices without saying so.** Moving the apartment straight back
   doesn't restore them.
6. **Deleting a viewing forgets its final no,** and the question doesn't say so. The same person was
   logged again, and listed under the offer that they'd refused.
7. **Some names reach the landlord in typed objections,** as README.md warns: "Priyas dog", "Jose
   needs a ramp" from José, and "王伟的狗" from 王伟. In a language with no spaces, that's the usual case.
8. **A deleted visitor's details linger.** After a restart the name was still in the data folder, and
   an agent who repeated an earlier correction's request was sent the name, contact and note. Stet's
   store keeps both for a day or two.
9. **A comma in an amount splits an objection.** `Deposit over $1,500` becomes "Deposit over $1" and
   "500".
10. **Above 16 fixes in play there's no cheapest offer,** even for one visitor who would sign at the
    asking rent with nothing fixed.
11. **A disabled landlord's offer can still be signed,** as NOTES.md says.

### What else was tried, and held

- **Strangers:** another landlord, an agent, an admin and someone signed out, each reading and copying
  prices. A landlord also replayed another's copy with its idempotency key.
- **Races and repeats:** 30 rounds of two leases and a new offer at once; two admins demoting each
  other; two agents correcting one viewing; a copy against an open price dialog, a new offer and a
  change of landlord; and lost replies, a hidden tab and a killed server.
- **The page's proved rules:** 60 cheapest offers in Chromium, on copied prices, had the cost and the
  count that trying every offer gives. Canceling a deletion, or a change while a question is open,
  changed nothing.
- **Odd input:** amounts such as `1,500`, `1.500` and 20 digits; very old dates; emoji and control
  characters; an objection that's too long, or unfinished at Save; drafts across a reload; and going
  Back from one apartment to another.
- **Size:** the banner stayed under 300 pixels with 7 to 1,000 visitors, at three widths. With 1,000
  visitors and 16 fixes, the cheapest offer took a second or two. With over 500 apartments and
  10,000 viewings, the home and callback screens each loaded in about two seconds.

## 2027-01-08, a second review, of commit 6615a7e

The code is the same as in the review above, whose bug is still open. Two more were found, both in
Chromium against the built server.

### Bug 1: "Keep mine" erases another agent's objection, which the form never shows

**Input.** An apartment asks $2,000, and its offer is $2,000 with pets allowed. Wen has a limit of
$2,000 and no objections. Ana opens Wen's viewing and ticks "No pets". Before she saves, Bo adds
"Mold" to the same viewing and saves, which takes Wen off the callback list. Ana presses "Save
viewing".

**Right answer.** Ana is shown that "Mold" was added, before she's asked whose version to keep. The
form does that for a limit: "This changed to “1750” while you were editing." "Mold" only goes if she
chooses to remove it, since SPEC.md lists a visitor only when every objection is fixed.

**What it did.** It stopped her, but pointed at the wrong thing. It marked the "No elevator" box in
red, and said beside it "This changed while you were editing", with "Keep mine" and "Use theirs".
Nobody had touched that box, and "Mold" was nowhere on the screen. Ana wants "No elevator" left
unticked, so she pressed "Keep mine" and saved. "Mold" was erased, Wen was listed again, and a lease
to Wen was recorded against an offer that does nothing about mold.

- A ticked objection is lost in the same way. The other agent's "Too small" stayed unticked on Ana's
  form, "No elevator" was marked, and "Keep mine" erased it.
- "Use theirs" shows the other agent's objections, but drops all of Ana's changes to them.

### Bug 2: on a phone held sideways, the banner hides all of the landlord's controls

**Input.** An apartment has 26 visitors. Its landlord opens it in a window 750 by 340, which is about
what a phone shows when it's on its side, and scrolls down to try an offer.

**Right answer.** They can reach the rent, the fixes and "Save this offer", as they can with 20
visitors, or with the phone upright. Trying and saving an offer is the landlord's whole job in SPEC.md.

**What it did.** The banner stays in place, and fills all the room between the top and bottom bars.
The rest scrolls by behind it. At no scroll position could any part of the rent, a fix's checkbox,
"Save this offer" or "Visitors to win" be seen or pressed.

- It's the same with 31, 60 and 200 visitors. With 21, 25 or 36, a strip of 8 to 21 pixels is left.
- It's the same at 667 by 331, and at 683 by 328, which is a small laptop zoomed to 200%.
- Turning the phone upright, or zooming out, gets around it.

### For the owner to decide

Each of these was tried, and isn't in the list above. None is counted as a bug.

1. **A signed lease can be put in another person's name.** Any agent can replace the tenant's name
   and contact. The list then said "Zed, Signed", still as recorded by the admin who had signed Wen.
2. **A country code gets around a final no.** Kit said no as 212 555 0100, was logged again as
   +1 212 555 0100, and was listed under the same offer.
3. **An agent can undo an admin's taking back of an apartment.** The admin disabled the wrong account
   and withdrew its offer. An agent enabled it, it saved an offer of $1, and "Change landlord" was
   refused.
4. **A visitor's own phone number reaches the landlord** if it's typed in an objection, as README.md
   warns, even when it's just the number in "Phone or email".
5. **Two contacts in "Phone or email" can make one wrong link.** `555-0100 555-0199` dials
   55501005550199, and `555-0100/kit@x.com` is mailed as one address.
6. **Enter in an empty "Anything else" adds an earlier visitor's objection.** Clicking there and
   pressing Enter added "Broken buzzer". Try this too when the first review's bug is fixed.

### What else was tried, and held

- **Stored data:** the first release's data and an open, half-written form both outlasted an upgrade
  to this one. The server refused to start on a journal that was cut short, had a changed byte, or
  was in use by another server.
- **Accounts:** an agent inviting an admin's or a member's address again; a disabled invitee's link;
  ADMIN_EMAIL naming a landlord; an agent demoted or disabled with names on the screen; a landlord
  then signing in on that page; and signing out with a second tab open.
- **Drafts:** a slow save followed by Back or a reload, and then the next visitor; two visitors in two
  tabs; an objection that's unfinished at a reload, which is quoted; and a lease during the typing.
- **Typed objections:** pasting several, removing one, an input method, and typing a checklist item.
- **Odd text:** `__proto__`, emoji, quotes and `</script>` in an address and an objection, through an
  offer, a final no, a reopening, a lease and a deletion.
- **Other screens:** an offer that changes during "Withdraw", after Back, or after a phone link is
  pressed; nine tabs at once; sorting and searching 120 viewings; a menu of 40 apartments to copy
  from; and the date of a viewing in four time zones, from UTC−11 to UTC+14.
