# Whose Load Is Next

A web app for a harvesting crew that divides grain between tenant and landlord by the truckload. The boss enters each field's owners and their fractions. A driver taps once on leaving the field, is given the name to deliver under, and enters the ticket at the scale. Owners watch their totals, see how the last load should be split, and download the tickets. NOTES.md has the rules.

    stet run --watch    # serves it at http://127.0.0.1:8081, with no settings
    stet test           # runs the tests
    stet prove          # proves the claims

Those need Node 22.15 or later. Create an account with the code that's mailed to you, which `stet run` prints instead. Then start a crew, add a field, and add drivers on the Crew screen. Drivers and owners join with the email address that you entered for them.

A site needs no admin. If it has any, they and their staff manage accounts, and see no more fields than anyone else. Admins can demote or disable each other.

## What's proved
For every change that the server can make:
- A whole load is taken only under the name of the owner who is furthest below their fraction, counting trucks on the road, and so never for an owner who is over. The two exceptions are the last load, which is split, and a missed ticket, which is entered as it was written.
- No load is taken from a finished field.
- No load is erased, and none goes back to being an estimate.
- Only the boss changes a crew or a field's terms, though a driver may leave. Only the boss or a load's own driver enters or changes it.

For the functions that work out the figures:
- An owner's total counts each load once unless it's canceled, and weighing a load moves it by just the difference between ticket and estimate.
- A ticket that's accepted credits exactly its net weight.
- Fair shares add up to the crop, and each is within a pound of its exact fraction.
- A last load's split adds up to that load, gives nothing to an owner who already has their share, and evens everyone up unless someone is past it.

No query can open a field or its loads without passing one check, which is proved to admit only the field's boss, that crew's drivers, and people whose address is on one of its shares.

## What's only checked or tested
The server checks on every change that each pound is under one of the field's owners, that a ticket's number isn't used twice, and that a person's address is the one that they sign in with.

The rest is only tested. That includes reading fractions, that the right people are let in, that replies give away no counts or addresses, that what's entered is what's saved, that the split is given the right totals, and everything that the page shows. The tests have drivers acting at once, stale screens, lost replies, crashes, and 2,000 loads through the built server.

Taking a load needs a signal. Without one, haul it under your best guess and add it afterward as a missed ticket, and the next loads make up the difference.

## Reading the code
- share/dividing.stet is the arithmetic, and src/load.stet is how loads add up.
- src/state.stet is what's saved, src/rules.stet what every change must follow, and src/access.stet who may see and do what.
- src/routes.stet lists the files that the page calls. The page starts in site/src/app.stet.

The page uses Stet's look, data table, dialogs, toasts, icons, avatars and relative times. It leaves out the combobox, since a phone's own select is quicker for a few owners, and tabs, menus and tooltips, so that nothing a driver needs is hidden.

## Putting it online
Stet's pages are experimental, and `stet doc KNOWN.pages` lists their known bugs.

For a hosting service, run `stet release --verify --target x86_64-linux-gnu` and then `stet deploy docker`, which adds a Dockerfile and out/backup. Ship everything in out/, and give it these settings. `stet doc DEPLOY BACKUPS` has the rest.
- HOST=0.0.0.0 serves other machines, and PORT is 8080 by default. HOSTS lists the names that people call it by, separated by commas, such as notes.example.com or a router's nas.lan or nas.fritz.box. The server refuses any other, apart from an address or a local name such as localhost.
- STET_BEHIND_PROXY=https says that a proxy in front of it handles TLS. With no proxy, as on a local network, set it to `none`. Passwords and cookies then travel unencrypted.
- DATA is the folder that it saves in, which has to be on a disk that lasts. After the first start, set DATA_THERE=1, so that it won't start empty if that disk is missing. Back it up with `out/backup --from FOLDER --to NEW_FOLDER`, and never with cp.
- ADMIN_EMAIL and ADMIN_PASSWORD add an admin. Use an address that's yours, since its mail can reset the password. If no admin can sign in, a new address adds another.
- SMTP is the mail relay's HOST:PORT, and SMTP_LOGIN is user:password@HOST if it needs a login. MAIL_FROM is the sender's address, and SITE_URL is where a mail's links lead.
