# What Would Fill This Apartment

A viewing log for a rental agency. After each viewing, an **agent** records the most the visitor would pay and ticks their objections. The **landlord** tries out a lower rent and some fixes, and sees how many visitors would have no objection left, without their names. Saving that offer gives the agents a callback list, where they record a signed lease or a final no. NOTES.md has the rules, and the open questions.

## Starting it

    ADMIN_EMAIL=you@example.com ADMIN_PASSWORD=… stet run --watch    # needs Node 22.15 or later

Sign in at http://127.0.0.1:8081. Invite a landlord from People, add their apartment, and log a viewing. Until mail is set up, `stet run` prints each invitation's link. The server also starts with no settings, but then it has no admin, and so no agents. An admin is an agent who also gives out roles, and admins can demote or disable each other.

To check a change, run `stet prove --thorough` and `stet test --thorough --scripts`, and `stet accept` if it changes a saved type.

## What's proved and what's tested

Proved, for every mutation (src/state.stet and src/rules.stet):
- A lease or a final no is only saved for a visitor who is listed, and with the offer's current revision and terms. Each change to an offer makes a new revision.
- A lease is never overwritten, and while it stands, the offer doesn't change.
- Only its landlord changes an offer, unless the whole apartment is deleted. An apartment that has an offer out keeps its landlord.
- Only agents change apartments, viewings and callbacks.
- No change puts an offer above the asking rent.

Proved, of one function each:
- Everyone on a callback list has a limit that covers the saved offer's rent, has every objection fixed by it, and hasn't given a final no, and their apartment isn't leased (`call_list`, `is_listed`). That nobody is left off a list is only tested.
- Closing a callback only succeeds if the revision that the agent sent is the saved one (`close`). That the page sends the one that it showed is only tested.
- Lowering the rent or fixing more never loses a visitor, and the terms behind "Meet needs" add just what that visitor needs (share/matching.stet).
- One function can read a visitor's saved name, contact and note, and it refuses a landlord (`access.viewing`). The function that fetches an apartment refuses anyone but agents and its landlord (`access.apartment`). That no route gives either away by other means is only tested (src/access.tests).

Checked on every change, but not proved: a visitor's name is removed along with their viewing or its apartment.

Only tested: everything that the page shows, including its counts, suggestions and chart; that what's saved is what was typed; who may delete an apartment; accounts; and races, lost replies and crashes.

## Reading the code

Start with share/matching.stet, which says whom an offer wins. src/rows.stet and src/state.stet have the data, and src/access.stet says who may see it. The page starts in site/src/app.stet, and the landlord's screen is site/src/workbench.stet.

The page uses Stet's look, data table, icons, dialogs, menus, tabs, toasts and comboboxes. The landlord's rows of visitors don't use the data table, since they're a chart, with a fixed order and a rent line that runs through them. There are no tooltips or shortcuts, since agents mostly work on a phone, so each hint is written on the screen.

## Putting it online
Stet's pages are experimental, and `stet doc KNOWN.pages` lists their known bugs.

For a hosting service, run `stet release --verify --target x86_64-linux-gnu` and then `stet deploy docker`, which adds a Dockerfile and out/backup. Ship everything in out/, and give it these settings. `stet doc DEPLOY BACKUPS` has the rest.
- HOST=0.0.0.0 serves other machines, and PORT is 8080 by default. HOSTS lists the names that people call it by, separated by commas, such as notes.example.com or a router's nas.lan or nas.fritz.box. The server refuses any other, apart from an address or a local name such as localhost.
- STET_BEHIND_PROXY=https says that a proxy in front of it handles TLS. With no proxy, as on a local network, set it to `none`. Passwords and cookies then travel unencrypted.
- DATA is the folder that it saves in, which has to be on a disk that lasts. After the first start, set DATA_THERE=1, so that it won't start empty if that disk is missing. Back it up with `out/backup --from FOLDER --to NEW_FOLDER`, and never with cp.
- ADMIN_EMAIL and ADMIN_PASSWORD add an admin. Use an address that's yours, since its mail can reset the password. If no admin can sign in, a new address adds another.
- SMTP is the mail relay's HOST:PORT, and SMTP_LOGIN is user:password@HOST if it needs a login. MAIL_FROM is the sender's address, and SITE_URL is where a mail's links lead.
