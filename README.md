# What Would Fill This Apartment

A viewing log for a rental agency. After each viewing, an **agent** records the most the visitor would pay and ticks their objections. The **landlord** tries out a lower rent and some fixes, and sees how many visitors would have no objection left, without their names. They can price each fix or mark it "Won't do", which nobody else sees, and are then shown what an offer costs in its first year, and the cheapest one that wins as many visitors as they want. They can copy prices and marks from another of their apartments. Saving an offer gives the agents a callback list, where they record a signed lease or a final no. NOTES.md has the rules.

## Starting it

    ADMIN_EMAIL=you@example.com ADMIN_PASSWORD=… stet run --watch    # needs Node 22.15 or later

Sign in at http://127.0.0.1:8081. Invite a landlord from People, add their apartment, and log a viewing. Until mail is set up, `stet run` prints each invitation's link. The server also starts with no settings, but then it has no admin, and so no agents. An admin is an agent who also gives out roles, and admins can demote or disable each other.

If an apartment goes to the wrong account, an admin takes it back from the More menu on its screen, with "Withdraw offer" and then "Change landlord". That account can save another offer between the two, unless it's disabled first.

If an offer changes after an agent's tab has first listed a visitor, the agent is stopped once before they record a lease or a final no, even after a reload or after leaving the site and coming Back. **A new tab, or a new sign-in, starts from the offer that it shows,** so it doesn't stop an agent who quoted an older one. So does a reload on a device that can't store anything. Signing in again over a screen whose session has ended keeps the stop.

The cheapest offer is exact, and is found for **up to 16 fixes in play.** A fix is in play if it's raised by someone whom priced fixes could win. Above 16, the screen shows none, and asks the landlord to mark some "Won't do". With 16 fixes and 200 visitors, the search took up to about 0.3 s in Chromium on a desktop machine. It runs in the landlord's browser, and its time grows in step with the number of visitors.

To check a change, run `stet prove --thorough` and `stet test --thorough --scripts`, and `stet accept` if it changes a saved type. One script needs Python 3, and the tests of layout and of the pointer need Chromium.

## What's proved and what's tested

The proofs are about calls that return, and not about one that panics or that the disk fails. They trust Stet's store and its sign-in. Three gaps apply to all that follows:
- The proofs go by the limit and the objections that were saved. That the page sends what the agent typed, ticked, picked or removed is only tested.
- Which spellings count as the same objection or fix is only tested.
- What's removed is gone from the app, but not at once from the disk. The store's files, and the replies that it keeps for repeated requests, can hold a deleted name or price for a day or two. Backups keep what they had.

A visitor is *listed* when they're on the callback list. An offer's *revision* is a number that goes up each time it's changed or withdrawn.

**Proved of every change to the saved data,** and checked again as each is made (src/state.stet and src/rules.stet):
- Each change to an offer makes a new revision.
- A lease or a final no is only saved for a visitor who is listed, and with the offer's current revision and terms. Neither is ever overwritten.
- No change to an apartment, a viewing, an offer or a missed call removes a lease or a final no, except that a lease goes with its apartment, and a final no with its viewing.
- While an apartment is leased, its offer doesn't change, it takes no new viewing, and the tenant's viewing stays.
- A visitor's limit and objections don't change while their callback is closed.
- A new visitor gets a higher number than that apartment has given before.
- A visitor's name is removed along with their viewing or its apartment.
- Only its landlord saves an offer, and an apartment that has an offer out keeps its landlord. So every offer that's out was saved by its present landlord.
- Only its landlord or an admin withdraws an offer, unless the whole apartment is deleted. A new landlord doesn't inherit the notice that the agency withdrew one.
- No change puts an offer above the asking rent, or has it fix what can't be fixed. Which objections those are is only tested.
- A fix is only added to an offer if its objection, spelled just so, is on the checklist or in that apartment's log.
- Only agents change apartments, viewings and callbacks. Only an admin changes an apartment's landlord.
- Only an admin deletes an apartment that has viewings. But any agent can reopen its lease, delete its viewings one by one, and then delete it.
- Only its landlord changes an apartment's prices or marks, and not while it's leased. None is left once it moves to another landlord or is deleted.
- No offer that's out has a fix that its landlord won't do.

Rows that an earlier release saved are checked at the start for four of these: the asking rent, the tenant's viewing, the names and the marks.

**Checked on every change, but not proved:** no change makes an apartment's landlord an agent. Roles that an earlier release gave aren't checked.

**Proved of a visitor's objections,** apart from their spelling:
- Logging a viewing saves each objection that was sent, and no other (src/viewings.stet).
- A correction saves each objection that its agent added, keeps each saved one that they didn't remove, and saves no other, whatever others have changed since their form opened. One that's refused changes nothing (src/corrections.stet).
- Only tested: when a correction is allowed, that another agent's objections don't stop it, and that one which both added appears once.

**Proved of offers and callbacks:**
- A callback list has everyone whose limit covers the saved offer's rent, whose every objection it fixes and who hasn't given a final no, once each, and nobody else. It's empty if the apartment is leased. It comes with that apartment's address and description, and the saved offer's revision and terms, and each entry has that visitor's own details. The list of all callbacks misses no apartment that has someone to call (src/callbacks.stet). Its order, the closed and missed calls, and the header's total are only tested.
- An agent can close a callback if, and only if, the visitor is listed and the revision that was sent is the saved one. That saves their answer, and nothing else (src/outcomes.stet). That the page sends the revision that it first showed for that visitor, even after a reload, is only tested (site/src/quotes.stet).
- Reopening a callback removes that visitor's lease or final no, whichever the agent was shown, and nothing else (src/outcomes.stet). When it's allowed is only tested.
- A landlord can withdraw, or save any offer that the rules above allow, if the apartment is vacant and their screen is up to date. What's saved has the rent and the fixes that were sent, and sending them again, in any order, changes nothing (src/offers.stet and share/matching.stet).
- An admin can withdraw any apartment's offer if, and only if, it's vacant and the revision that was sent is the saved one. That changes nothing but the offer, which records when it was withdrawn, and whether by the agency (src/offers.stet). That the landlord's screen says so, until they save another, is only tested.
- The count for an offer that's being tried is the length of the list that saving it would give, if nothing else changes meanwhile (src/counts.stet). That the page shows this count, and saves those terms, is only tested.
- Lowering the rent or fixing more never loses a visitor, and the terms behind "Meet needs" add just what that visitor needs (share/matching.stet).
- The page gets a yes before it closes or reopens a callback, withdraws an offer, or deletes a viewing or an apartment (site/src/app.stet). The proof doesn't cover the question's words.

**Proved of prices and costs:**
- Only four calls can read a price or a mark: `prices.list`, `prices.set`, `copying.copy_prices` and `offers.save`. The compiler checks that (src/main.stet), and lets only the rules above look too. Each of the four refuses anyone but the apartment's landlord, whatever their role, in words that don't depend on the prices, and changes nothing (src/privacy.stet).
- A landlord is sent the saved price and mark of each fix that's on the checklist or in that apartment's log or offer. Setting one changes no other, and nothing else, so the offer stays as it was (src/prices.stet). When that's allowed, that it's saved as it was typed, and that an old tab is refused are only tested.
- An offer's first-year cost is twelve months of the cut, plus each fix's one-off cost and twelve of its monthly cost. The fixes that it calls unpriced are just those with neither cost (site/src/costs.stet). The days of standing empty are only tested.
- The cheapest offer wins as many as it says, which is enough, and costs what it says. It's within the asking rent, and has only fixes that are priced and not marked. No other such offer wins enough for less (site/src/cheapest.stet).
- There's always a cheapest offer unless none wins enough, or more than 16 fixes are in play. The most that it says one can win is the number of visitors whose fixes are all priced and not marked, and no such offer wins more.
- Only tested: how ties are broken, which is compared with trying every offer; which unpriced fixes are named beside the cheapest offer; and that the page works from the right figures and shows the answers. Those figures are each fix's own price, the present asking rent, and the visitors without a final no.

**Proved of copying prices** (src/copying.stet):
- A copy goes through if, and only if, the caller is the landlord of both apartments, and the one that it goes into isn't leased. One that's refused changes nothing.
- It never changes a price or a mark that was already there, anything about any other apartment, or anything but prices and marks.
- Each fix that's on the checklist or in this apartment's log or offer, and has neither a price nor a mark, gets what it has in the other apartment. No other fix gets anything. The one exception is that a fix in the offer that's out doesn't get a mark. The reply lists just what was added, and just which marks were left.
- Nothing that a landlord gets or is told by copying depends on another landlord's prices (src/privacy.stet).
- The list to copy from has all of that landlord's other apartments, and no others, each with its own address and description.
- Only tested: that the page copies from the apartment that was picked, says what came, unticks what was marked and updates its figures.

**Proved of what someone with a landlord's role is sent:**
- They get all their own apartments and no others, with the saved visitors, offer and lease (src/overviews.stet).
- No answer or refusal of theirs depends on any visitor's name, contact or note, or on anything about another's apartment, even whether it exists (src/privacy.stet).
- Logging or correcting a viewing puts the name, contact and note in just one table. Only one function can read that, and it refuses a landlord (`access.viewing`).
- These proofs cover the ten calls by which a landlord reaches the agency's data: `overviews.list`, `overviews.one`, `callbacks.count`, `account.my_name`, `offers.save`, `offers.withdraw`, `prices.list`, `prices.set`, `copying.sources` and `copying.copy_prices`. That no other route lets them in or leaks is only tested (src/access.tests). Nothing checks how long a reply takes.
- The proofs take objections to be public, whatever they say. That a new one is refused if it has a word of that visitor's name is only tested, and the next section says what gets past that.

**Only tested:** what the page shows, including its suggestions, its chart, its banner's height, that its controls can be reached in a small window, and its warning of a disabled landlord; dates and repeated visitors; that a half-written viewing is kept; that an apartment isn't deleted if it has changed; that a very large log can be deleted (test/large_log.py); the words of refusals; accounts; and races, lost replies and crashes. src/model.tests compares the server with a plain model of the log, offers, prices, marks, copies, callbacks and changes of landlord, over generated steps and restarts.

## What a typed objection can give away

The landlord reads each objection that an agent types. A new one is refused if it has a word of that visitor's name, but these get past the check, so agents have to leave them out:
- A nickname, initials, a misspelling, or a name that's run into other letters, as in "Priyas dog".
- Anyone else's name, even another visitor's.
- A phone number, an email address that doesn't spell out the name, or any other telling detail.
- An objection that's already on the checklist, or in that apartment's log or offer. So one stays if the visitor's name is later corrected to a word of it.

## Reading the code

Start with share/matching.stet, which says whom an offer wins. src/rows.stet and src/state.stet have the data, and src/access.stet says who may see it. src/price_book.stet keeps the prices, and src/copying.stet copies them. src/corrections.stet, src/counts.stet, src/privacy.stet and site/src/cheapest_proofs.stet are only proofs. The page starts in site/src/app.stet, and the landlord's screen is site/src/workbench.stet.

The page uses Stet's look, data table, icons, dialogs, menus, tabs, toasts and comboboxes. The landlord's rows of visitors don't use the data table, since they're a chart, with a fixed order and a rent line that runs through them. Nor do the prices, since each sits under its fix's checkbox in a narrow list, and is edited in a dialog. There are no tooltips or shortcuts, since agents mostly work on a phone, so each hint is written on the screen.

## Putting it online
Stet's pages are experimental, and `stet doc KNOWN.pages` lists their known bugs.

For a hosting service, run `stet release --verify --target x86_64-linux-gnu` and then `stet deploy docker`, which adds a Dockerfile and out/backup. Ship everything in out/, and give it these settings. `stet doc DEPLOY BACKUPS` has the rest.
- HOST=0.0.0.0 serves other machines, and PORT is 8080 by default. HOSTS lists the names that people call it by, separated by commas, such as notes.example.com or a router's nas.lan or nas.fritz.box. The server refuses any other, apart from an address or a local name such as localhost.
- STET_BEHIND_PROXY=https says that a proxy in front of it handles TLS. With no proxy, as on a local network, set it to `none`. Passwords and cookies then travel unencrypted.
- DATA is the folder that it saves in, which has to be on a disk that lasts. After the first start, set DATA_THERE=1, so that it won't start empty if that disk is missing. Back it up with `out/backup --from FOLDER --to NEW_FOLDER`, and never with cp.
- ADMIN_EMAIL and ADMIN_PASSWORD add an admin. Use an address that's yours, since its mail can reset the password. If no admin can sign in, a new address adds another.
- SMTP is the mail relay's HOST:PORT, and SMTP_LOGIN is user:password@HOST if it needs a login. MAIL_FROM is the sender's address, and SITE_URL is where a mail's links lead.
