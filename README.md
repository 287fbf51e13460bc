# What Would Fill This Apartment

This web app helps a rental agency fill an apartment that people have viewed and turned down. After each viewing, an **agent** records the most the visitor would pay and ticks their objections, such as no pets or an old carpet. The **landlord** tries out a lower rent and some fixes, and sees how many visitors would have no objection left, without their names. Saving that offer gives the agents a list of whom to call back, where they record a signed lease or a final no.

A landlord can also price each fix, or mark it "Won't do", and nobody else sees either. They're then shown what an offer costs in its first year, and the cheapest one that wins as many visitors as they want. They can copy their prices and marks from one apartment to another.

## From the first start to a signed lease

You need Stet, and Node 22.15 or later. Start the server in this folder, and wait until it prints `ready 8080`:

    ADMIN_EMAIL=admin@example.com ADMIN_PASSWORD=only-for-trying stet run

That adds an **admin**, who is an agent who also gives out roles. The server keeps what you enter in the folder data/, and prints its mail in place of sending it.

1. **Invite a landlord.** Open http://127.0.0.1:8080, and sign in with that address and password. Go to People, press "Invite someone", and invite Lou, at lou@example.com, as a landlord. The terminal prints Lou's link, on the line after "You're invited".
2. **Add the apartment.** Go to Apartments, and press "Add an apartment". Enter 12 Elm Street and an asking rent of 2000, pick Lou as its landlord, and press "Add apartment".
3. **Log three viewings.** For each row here, press "Log a viewing", fill it in, and press "Save viewing".

   | Name | Phone or email | The most they'd pay | Boxes to tick |
   |-|-|-|-|
   | Priya | 555-0101 | 2000 | No pets |
   | Tom | 555-0102 | 1900 | No pets, Old carpet |
   | Wen | 555-0103 | 1850 | |

4. **Sign in as Lou.** Open Lou's link in a private window, choose a password, and sign in with it as lou@example.com. Open 12 Elm Street. The banner says "0 of 3 visitors would have no objection left".
5. **Price the fixes.** Under "Allow pets", press "Set a price", and save a monthly cost of 25. Under "Replace the carpet", save a one-off cost of 2400.
6. **Make the offer.** Set "Visitors to win" to 2. The cheapest offer is $1,850 a month with pets allowed, which costs $2,100 in the first year. Press "Try this offer". The banner now says 2 of 3, and splits that cost into $1,800 in rent and $300 in fixes. Press "Save this offer".
7. **Record the lease.** Back in the admin's window, go to Callbacks. It lists Priya and Wen, but not Tom, since the carpet stays. Press "Signed" beside Priya, and then "Record the lease". There's nobody left to call, and Lou's screen says "Leased to visitor 1", at $1,850 a month.

NOTES.md has the rules that this page doesn't give.

## If an apartment goes to the wrong account

An admin takes it back from the More menu on its screen, with "Withdraw offer" and then "Change landlord". That account can save another offer between the two, unless it's disabled first.

## Limits

- **A comma always ends a typed objection,** even in `Deposit over $1,500`, which becomes "Deposit over $1" and "500". The one way around that is to put it all in double quotes, which are then saved with it.
- **"Change landlord" erases the prices and marks, with no warning.** Moving the apartment back doesn't restore them.
- **Two contacts in "Phone or email" can make one wrong link,** if there's only a space or a slash between them. The callback list dials `555-0100 555-0199` as one number, and mails `555-0100/kit@x.com` as one address.
- **The stop for a changed offer belongs to one tab.** If an offer changes after an agent's tab has first listed a visitor, the agent is stopped once before they record a lease or a final no. That holds after a reload, after leaving the site and coming Back, and after signing in again over a screen whose session has ended. But a new tab, or a new sign-in, starts from the offer that it shows, so it doesn't stop an agent who quoted an older one. Nor does a page that's reloaded on a device that can't store anything.
- **The cheapest offer is found for up to 16 fixes in play.** A fix is in play if it's raised by someone whom priced fixes could win. Above 16, the screen shows none, and asks the landlord to mark some "Won't do". The search is exact, and runs in the landlord's browser. With 16 fixes and 200 visitors, it took up to about 0.3 s in Chromium on a desktop machine, and its time grows in step with the number of visitors.
- **What's removed doesn't leave the disk at once.** The store's files, and the replies that it keeps for repeated requests, can hold a deleted name or price for a day or two. Backups keep what they had.
- **A typed objection can give a visitor away,** since the landlord reads it. A new one is refused if it has a word of that visitor's name, but these get past the check, so agents have to leave them out:
  - A nickname, initials, a misspelling, or a name that's run into other letters, as in "Priyas dog".
  - Anyone else's name, even another visitor's.
  - A phone number, an email address that doesn't spell out the name, or any other telling detail.
  - An objection that's already on the checklist, or in that apartment's log or offer. So one stays if the visitor's name is later corrected to a word of it.

## What's proved and what's tested

What's *proved* has been shown to hold for every input. What's *only tested* has been tried on examples, some of them generated. The three promises in SPEC.md are proved of the server, within the bounds given below: a visitor is listed only when the offer meets their needs, a landlord gets only their own apartments and no visitor's name, and a callback isn't closed against an offer that has changed. What the screens show is only tested.

The proofs have these gaps throughout:
- They're about calls that return, and not about one that panics or that the disk fails. They trust Stet's store and its sign-in.
- They go by the limit and the objections that were saved. That the page sends what the agent typed, ticked, picked or removed is only tested.
- Which spellings count as the same objection or fix is only tested.
- Where they say that something is removed, they mean from the app, and not yet from the disk.

Below, a visitor is *listed* when they're on the callback list. An offer's *revision* is a number that goes up each time it's changed or withdrawn.

### Every change to the saved data

These are proved, and are checked again as each change is made (src/state.stet and src/rules.stet).

- Only agents change apartments, viewings and callbacks. Only an admin changes an apartment's landlord, and not while it has an offer out.
- Only an admin deletes an apartment that has viewings. But any agent can reopen its lease, delete its viewings one by one, and then delete it.
- Only its landlord saves an apartment's offer, so every offer that's out is its present landlord's own. Only they or an admin withdraws it, unless the whole apartment is deleted. A new landlord doesn't inherit the notice that the agency withdrew one.
- Each change to an offer makes a new revision. No change puts an offer above the asking rent, or has it fix what can't be fixed. A fix is only added if its objection, spelled just so, is on the checklist or in that apartment's log.
- A lease or a final no is only saved for a visitor who is listed, and with the offer's current revision and terms. Neither is ever overwritten, and that visitor's limit and objections don't change until the callback is reopened.
- No change to an apartment, a viewing, an offer or a missed call removes a lease or a final no, except that a lease goes with its apartment, and a final no with its viewing.
- While an apartment is leased, its offer doesn't change, it takes no new viewing, and the tenant's viewing stays.
- A new visitor gets a higher number than that apartment has given before. A visitor's name is removed along with their viewing or its apartment.
- Only its landlord changes an apartment's prices or marks, and not while it's leased. None is left once it moves to another landlord or is deleted. No offer that's out has a fix that its landlord won't do.

Which objections can't be fixed is only tested. That no apartment's landlord is made an agent is checked on every change, but isn't proved. What an earlier release saved is checked at the start for just four things: the asking rent, the tenant's viewing, the names and the marks.

### What a landlord can learn

- Someone with a landlord's role gets all their own apartments and no others, with the saved visitors, offer and lease (src/overviews.stet).
- No answer or refusal of theirs depends on any visitor's name, contact or note, or on anything about another's apartment, even whether it exists (src/privacy.stet).
- Logging or correcting a viewing puts the name, contact and note in just one table. Only one function can read that, and it refuses a landlord (`access.viewing`).

These proofs cover the ten calls by which a landlord reaches the agency's data: `overviews.list`, `overviews.one`, `callbacks.count`, `account.my_name`, `offers.save`, `offers.withdraw`, `prices.list`, `prices.set`, `copying.sources` and `copying.copy_prices`. That no other route lets them in or leaks is only tested (src/access.tests), and nothing checks how long a reply takes. The proofs take objections to be public, whatever they say, so the refusal of one that has a visitor's name is only tested.

### A visitor's objections

- Logging a viewing saves each objection that was sent, and no other, apart from their spelling (src/viewings.stet).
- A correction saves each objection that its agent added, keeps each saved one that they didn't remove, and saves no other, whatever others have changed since their form opened. One that's refused changes nothing (src/correction_proofs.stet).

Only tests cover when a correction is allowed, that another agent's objections don't stop it, and that one which both added appears once.

### Offers

- A landlord can withdraw their offer, or save any that the rules above allow, if the apartment is vacant and their screen is up to date. What's saved has the rent and the fixes that were sent. Sending them again, in any order, changes nothing (src/offers.stet).
- An admin can withdraw any apartment's offer if, and only if, it's vacant and their screen is up to date. That changes nothing but the offer, which records when it was withdrawn, and whether by the agency.
- The count for an offer that's being tried is the length of the callback list that saving it would give, if nothing else changes meanwhile (src/counts.stet).
- Lowering the rent or fixing more never loses a visitor, and the terms behind "Meet needs" add just what that visitor needs (share/matching.stet).

Only tests cover that the page shows this count and saves those terms, and that it tells a landlord of the agency's withdrawal.

### Callbacks

- A callback list has everyone whose limit covers the offer's rent, whose every objection it fixes and who hasn't given a final no. It has each of them once, with their own details, and nobody else. It's empty if the apartment is leased (src/callbacks.stet).
- Each list comes with its own apartment's address and description, and the saved offer's revision and terms. The list of all callbacks misses no apartment that has someone to call.
- An agent can close a callback if, and only if, the visitor is listed and the revision that was sent is the saved one. That saves their answer, and nothing else (src/outcomes.stet).
- Reopening a callback removes that visitor's lease or final no, whichever the agent was shown, and nothing else.
- The page gets a yes before it closes or reopens a callback, withdraws an offer, or deletes a viewing or an apartment (site/src/app.stet).

Only tests cover that the page sends the revision that it first showed for that visitor, even after a reload (site/src/quotes.stet). The same goes for the order of the lists, the closed and missed calls, the header's total, when reopening is allowed, and the words of each question.

### Prices and the cheapest offer

- Only four calls can read a price or a mark: `prices.list`, `prices.set`, `copying.copy_prices` and `offers.save`. The compiler checks that, and otherwise lets only the rules on saved data look (src/main.stet). Each of the four refuses anyone but the apartment's landlord, whatever their role, in words that don't depend on the prices, and changes nothing (src/privacy.stet).
- A landlord is sent the saved price and mark of each fix that's on the checklist or in that apartment's log or offer. Setting one changes no other, and nothing else, so the offer stays as it was (src/prices.stet).
- An offer's first-year cost is twelve months of the cut from the asking rent, plus each fix's one-off cost and twelve of its monthly cost. The fixes that it calls unpriced are just those with neither cost (site/src/costs.stet).
- The cheapest offer wins as many as it says, which is enough, and costs what it says. It's within the asking rent, and has only fixes that are priced and not marked. No other such offer wins enough for less (site/src/cheapest.stet).
- There's always a cheapest offer unless none wins enough, or more than 16 fixes are in play. If none wins enough, the search gives the most that one can win. That's the number of visitors whose fixes are all priced and not marked, and no such offer wins more.

Only tests cover when a price may be set, that it's saved as it was typed, and that an old tab is refused. The same goes for the days of standing empty, which unpriced fixes are named beside the cheapest offer, and how ties are broken, which is compared with trying every offer. It's also only tested that the page works from each fix's own price, the present asking rent and the visitors without a final no.

### Copying prices

- A copy goes through if, and only if, the caller is the landlord of both apartments, and the one that it goes into isn't leased. One that's refused changes nothing (src/copying.stet).
- Each fix that's on the checklist or in this apartment's log or offer, and has neither a price nor a mark, gets what it has in the other apartment. No other fix gets anything, and one in the offer that's out doesn't get a mark. The reply lists just what was added, and just which marks were left.
- A copy never changes a price or a mark that was already there, anything about any other apartment, or anything but prices and marks.
- Nothing that a landlord gets or is told by copying depends on another landlord's prices (src/privacy.stet).
- The list to copy from has all of that landlord's other apartments, and no others, each with its own address and description.

Only tests cover that the page copies from the apartment that was picked, says what came, unticks what was marked and updates its figures.

### The rest is only tested

- The tests read back what the page shows, including its suggestions, its chart and its warning of a disabled landlord. They measure the banner, and reach each of a landlord's controls in small windows. They also follow the example above (src/main.tests).
- They try dates, repeated visitors, half-written viewings, accounts and the words of refusals.
- They check that an apartment isn't deleted if it has changed, and that a very large log can be (test/large_log.py).
- They try races, lost replies and crashes. src/model.tests compares the server with a plain model of the log, offers, prices, marks, copies, callbacks and changes of landlord, over generated steps and restarts.

## Working on the code

Start with share/matching.stet, which says whom an offer wins. src/rows.stet and src/state.stet have the data, and src/access.stet says who may see it. src/price_book.stet keeps the prices. The page starts in site/src/app.stet, the landlord's screen is site/src/workbench.stet, and site/src/standings.stet says where each visitor stands. src/correction_proofs.stet, src/counts.stet, src/privacy.stet and site/src/cheapest_proofs.stet are only proofs. AGENTS.md says what to keep in mind as you write.

`stet run --watch` follows your edits, and serves the page at http://127.0.0.1:8081, so change the port in a printed link to that. To check a change, run `stet prove --thorough` and `stet test --thorough --scripts`, and `stet accept` if it changes a saved type. One script needs Python 3, and the tests of layout and of the pointer need Chromium.

The page uses Stet's look, data table, icons, dialogs, menus, tabs, toasts and comboboxes. The landlord's rows of visitors don't use the data table, since they're a chart, with a fixed order and a rent line that runs through them. Nor do the prices, since each sits under its fix's checkbox in a narrow list, and is edited in a dialog. There are no tooltips or shortcuts, since agents mostly work on a phone, so each hint is written on the screen.

## Putting it online

Stet's pages are experimental, and `stet doc KNOWN.pages` lists their known bugs.

For a hosting service, run `stet release --verify --target x86_64-linux-gnu` and then `stet deploy docker`, which adds a Dockerfile and out/backup. Ship everything in out/, and give it these settings. `stet doc DEPLOY BACKUPS` has the rest.
- HOST=0.0.0.0 serves other machines, and PORT is 8080 by default. HOSTS lists the names that people call it by, separated by commas, such as notes.example.com or a router's nas.lan or nas.fritz.box. The server refuses any other, apart from an address or a local name such as localhost.
- STET_BEHIND_PROXY=https says that a proxy in front of it handles TLS. With no proxy, as on a local network, set it to `none`. Passwords and cookies then travel unencrypted.
- DATA is the folder that it saves in, which has to be on a disk that lasts. After the first start, set DATA_THERE=1, so that it won't start empty if that disk is missing. Back it up with `out/backup --from FOLDER --to NEW_FOLDER`, and never with cp.
- ADMIN_EMAIL and ADMIN_PASSWORD add an admin, and without one there can be no agents. Choose a password of your own, and use an address that's yours, since its mail can reset the password. If no admin can sign in, a new address adds another. Admins can demote or disable each other.
- SMTP is the mail relay's HOST:PORT, and SMTP_LOGIN is user:password@HOST if it needs a login. MAIL_FROM is the sender's address, and SITE_URL is where a mail's links lead.
