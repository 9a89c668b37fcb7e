# Whose Load Is Next

A web app for a harvesting crew that divides grain between tenant and landlord by the truckload. The boss enters each field's owners and their fractions. A driver taps once on leaving the field, is given the name to deliver under, and enters the ticket at the scale. Owners watch their totals, see how the last load should be split, and download the tickets. If a field ends uneven, it says who owes whom, and the boss records that as paid or carries it to another field. NOTES.md has the rules.

A field's screen also gives each owner's total for that crop and year, over the crew's fields that the reader may see. A field's year is the one in which its first load was entered, in UTC, so a harvest that runs past New Year can fall in two years.

    stet run --watch    # serves it at http://127.0.0.1:8081, with no settings
    stet test           # runs the tests
    stet prove          # proves the claims

Those need Node 22.15 or later, and the tests need Chromium. Create an account with the code that's mailed to you, which `stet run` prints instead. Then start a crew, add a field, and add drivers on the Crew screen. Drivers and owners join with the email address that you entered for them. Anyone can enter anyone's address, so “Hide or show crews”, at /crews, keeps a crew's fields off your first screen.

A site needs no admin. If it has any, they and their staff manage accounts, and see no more fields than anyone else. Admins can demote or disable each other.

## Matching by name
Owners are matched between fields by name, and so are drivers when the boss enters a load or a ticket for one. Two names are the same if they differ only in case, in spaces at the ends, in how many spaces are between words, or in the apostrophes ', ‘ and ’. Any blank, such as a no-break space, counts as a space, and it doesn't matter how an accented letter was typed. Nothing else is guessed, so "Lena OBrien" isn't "Lena O'Brien".

A driver on the crew goes by their name on the Crew screen and by their account's. That has limits:
- A load that the boss takes under any other name, such as "Bobby" for "Bo", isn't known to be his. He can then take another, and the truck counts twice.
- If two drivers go by one name, a load that the boss takes under it is shown to both and holds up both, and the boss can't take one while either is out. Different names on the Crew screen tell them apart when a load is taken, and loads that they take themselves never stop the other from taking one. A missed ticket goes by names alone, so either's waits for a load that's on the road under the name that they share.

A field from an earlier release may have two spellings of one name as two owners. Each keeps her own tickets. Other fields match whichever is listed first, unless she has a different email address from theirs. The other then has no year's total or carry with those fields.

## What's proved
Here a load is someone's own if they entered it. So one that the boss takes for Bo is the boss's own, though it's for Bo. Which spellings are the same name is only tested. An owner's fair share is their fraction of what was hauled, and their gap is how far they're over or short of it.

For every change that the server can make:
- A whole load is taken only under the name of the owner who is furthest below their fraction, counting settlements and trucks on the road, and so never for an owner who is over. The load that finishes a field is split at its estimate, as described below. A missed ticket goes under whatever names are on it.
- No load is taken from a finished field, and a driver who has a load of their own on the road adds no other to that field.
- No load is taken for a driver on the crew who already has one on the road from that field, whole or last, whoever takes either. A load is for the driver who took it, or for each who goes by the name that the boss typed.
- A missed ticket is refused while a load that's listed under the same driver is on the road from that field, no matter who entered the load or the ticket. A crew member's account name and their name on the Crew screen are the same driver.
- No load is erased, none goes back to being an estimate, and who took it and when never changes. A ticket that's changed is marked as corrected.
- Each correction keeps the ticket number and the pounds under each name that it replaced, with who corrected it and when. Those earlier figures are never removed or altered, and nothing else adds any.
- Only the boss changes a crew or a field's terms, though a driver may leave. Only the crew enters loads. A driver changes only their own, and only the boss cancels one that's been weighed.
- A driver finishes a field only by taking its last load, and reopens it only by canceling that load. Canceling the load that finished a field always reopens it.
- Only the boss records or undoes a settlement. A field is settled only while it's finished with no load on the road, and by no more than either owner's gap, so neither goes past their fair share of it.
- A settlement is between its field's owners, and gives one just what it takes from the other. A carry is saved in both of its fields, with the same pounds. That undoing it reaches both is only tested.
- No settlement is erased or edited, though it may be undone once. A field that lists one can't be deleted, and while a carry counts, its fields can't change their crop. That a settlement's owners can't be removed while it counts is only tested.

For what each request saves:
- Taking a load adds just that one, at the driver's estimate, and a whole one is under the name that they're told. While a field is being cut, a driver can always take a load if none is out for them. So can the boss, unless the name that's typed is that of a driver on the crew who has one out.
- Weighing puts the ticket in the estimate's place and touches no other load, so each owner's total moves by just the difference. A whole ticket under an owner's name is always accepted from the boss, or from a driver for their own load, unless its number is found on another load.
- A ticket that's weighed, corrected or added as missed credits exactly its net weight, and each name with the pounds that the ticket gives it.
- Saving a ticket with the number and pounds that it already has changes nothing.
- A field is saved with the owners and exactly the fractions that the boss typed.
- A payment is saved with the owners, pounds and note that were entered, and once a finished field's tickets are all in, the boss can always record one that fits both gaps.
- A carry is saved with the owners and pounds that were entered. It goes only to an unfinished field of the same crew and crop, and to owners there who have the same names and no different address.
- Recording or undoing a settlement changes no ticket, no field and no other settlement.

For the figures that the server sends, and how a load is split:
- The next name that the server shows is the one that it would save, if nothing changed first.
- A load is offered to just those who could take one. A driver is sent the number of each load that the boss has out for them, and no name for it but the one that it's saved under.
- The name on a driver's card is the one that their load is saved under. A load is shown as someone's own only if they took it and are still on the crew.
- Totals count each saved load once, and leave out canceled loads and a corrected ticket's earlier figures. Fair shares are each within a pound of the exact fraction of what was hauled.
- An owner's standing is their loads plus the settlements that aren't undone, and their weighed pounds are their tickets' alone.
- An owner's total for the year counts their pounds on each weighed ticket once, and nothing else. It covers the crew's fields of that crop and year that the reader may see, and that have the same owner. That means the same name, and not two different email addresses. Two owners of one field never match the same owner in another, and each has her own tickets in her own field. It's sent whenever it covers more than one field, and never otherwise.
- Standings, the next name and what's owed come from the field's own loads and settlements, and so never from a year's total.
- What's owed is listed only once a field is finished with no load on the road. It goes from those who are over to those who are short, in their listed order, and would make everyone exactly even.
- A last load's split adds up to that load, gives nothing to an owner who already has their share, and puts nobody over. It evens everyone up unless someone is already past their share. Then those who are short divide it by how short they are, to within a pound. All of that is for the totals at the moment when it's worked out, with other trucks at their estimates.
- The last load is the one that finished the field. If the boss finished it, that's the newest uncanceled load that was taken in the app, or else the newest uncanceled missed ticket.
- The page works out a load's split from the other loads and the settlements, without counting that load twice. That it picks the right load is only tested.

For who sees what:
- No query can open a field, its loads, their earlier figures or its settlements without passing one check. That admits the field's boss, that crew's drivers and people whose address is on one of its shares, and nobody else. It lets only the crew haul, and only the boss fetch the form that has the owners' addresses.
- Anyone else who asks to see a field is refused just as if it didn't exist, and it isn't in their list.
- Everyone who is admitted can fetch all of a load's earlier figures, oldest first.
- They're also sent all of the field's settlements, oldest first and under its owners' present names. A carry names its other field to those who may see that field, and to nobody else.
- Someone who may see only one field is sent no totals for the year.
- A person's list has no field of a crew that they've hidden. They can hide or show any crew but their own, and nobody else can do it for them. Hiding changes no crew, field or load.

### Where the proofs stop
They cover requests that finish, and not ones that panic, which save nothing. They trust Stet's store, and that sign-in found the right person. They say nothing of rows that another release saved, or of how long a reply takes. On the page they cover the split's and the bars' arithmetic, and that shares aren't approved while one can't be read, but not what's drawn or sent.

They don't say that the split in a ticket's form is up to date. The notice that says so when it isn't is only tested, and needs a signal. A driver can still save the old pounds, which can put an owner over.

They can't tell that two entries are the same truck, so one truck can count twice:
- The boss can take a second load for it with a blank name, or with one that no driver on the crew goes by.
- It can be entered again as a missed ticket, unless its number gives it away, or it's still on the road under the same driver's name. Another nickname gets past that check, and two drivers with one name wait for each other.
- Its ticket can be entered in two fields, even with the same number, and a year's total then counts both.

A boss can test a guess at the account name behind an email address. Entering the address as a driver's needs no consent, and the two names then match, which shows in the estimate that's suggested and the loads and missed tickets that are refused. The name itself isn't sent.

Someone who sees two fields can tell from a year's total that two owners with one name have different addresses there, but not what those are.

## What's only checked or tested
The server checks on every change that each pound is under one of the field's owners, that a ticket's number isn't used twice, that a person's address is the one that they sign in with, and that only staff set someone else's name. Whenever it lists what's owed, it checks that the owners' gaps add up to nothing.

The rest is only tested. That includes:
- that other valid requests are accepted, such as a split ticket, a percentage, shares that add up, a carry or an undo
- writing shares back out for the edit form, matching addresses and ticket numbers whatever their case, and matching names as described above
- that a person's list has all of their other fields, which crews they're offered to hide and with what counts, and that a boss can't tell who has hidden theirs
- that other replies and refused changes give away no counts or addresses, nor whether a field exists
- which driver a load is listed under if no name was typed, or if it was missed, and that a refusal for a driver who is on the road names the load and who can weigh it
- which of a crew's fields are offered for a carry, what a refused settlement is told, and who is saved as recording one, and when
- that nothing else that's sent gives away a carry's other field, and that carries can't grow too large to count
- that a field's owners are given different names, that one which already lists a name twice can be edited, and that a year's line keeps up to date on an open screen
- when the page asks for the last ticket to be rewritten, and says not to settle the same pounds too
- that earlier figures reserve no ticket number, and stay out of the download
- that a ticket's form keeps the pounds that were typed or saved for each name, and gives a notice just when its suggestion is out of date
- that long words wrap inside the driver's card, which is tried in Chromium at 360 pixels
- that the last load's driver is told to split it, the suggested estimates, bushels, and everything that the page shows

The tests compare generated days with a plain tally book for two owners, with and without settlements. They also have drivers acting at once, stale screens, lost replies, crashes, and 2,000 loads, 2,000 settlements and 1,000 fields through the built server.

Taking a load needs a signal. Without one, haul it under your best guess and add it afterward as a missed ticket, and the next loads make up the difference.

## Reading the code
- share/dividing.stet is the arithmetic, and src/load.stet is how loads add up.
- src/state.stet is what's saved, src/rules.stet what every change must follow, and src/access.stet who may see and do what.
- src/spelling.stet says which names are the same, src/roster.stet which are the same driver, and src/correction.stet what's kept of a corrected ticket.
- src/owing.stet works out who owes whom. src/settlement.stet is what's saved of a settlement, src/settling.stet records and undoes one, src/carrying.stet says where one may be carried, and src/settlements.stet lists them.
- src/year_totals.stet adds up an owner's year, and matches owners as src/carrying.stet does.
- src/contents.stet has the terms that claims use for what's saved, and src/privacy.stet is the proof about refusals.
- src/routes.stet lists the files that the page calls. The page starts in site/src/app.stet.

The page uses Stet's look, data table, dialogs, toasts, icons, avatars and relative times. It leaves out the combobox, since a phone's own select is quicker for a few owners or fields, and tabs, menus and tooltips, so that nothing a driver needs is hidden.

## Putting it online
Stet's pages are experimental, and `stet doc KNOWN.pages` lists their known bugs.

For a hosting service, run `stet release --verify --target x86_64-linux-gnu` and then `stet deploy docker`, which adds a Dockerfile and out/backup. Ship everything in out/, and give it these settings. `stet doc DEPLOY BACKUPS` has the rest.
- HOST=0.0.0.0 serves other machines, and PORT is 8080 by default. HOSTS lists the names that people call it by, separated by commas, such as notes.example.com or a router's nas.lan or nas.fritz.box. The server refuses any other, apart from an address or a local name such as localhost.
- STET_BEHIND_PROXY=https says that a proxy in front of it handles TLS. With no proxy, as on a local network, set it to `none`. Passwords and cookies then travel unencrypted.
- DATA is the folder that it saves in, which has to be on a disk that lasts. After the first start, set DATA_THERE=1, so that it won't start empty if that disk is missing. Back it up with `out/backup --from FOLDER --to NEW_FOLDER`, and never with cp.
- ADMIN_EMAIL and ADMIN_PASSWORD add an admin. Use an address that's yours, since its mail can reset the password. If no admin can sign in, a new address adds another.
- SMTP is the mail relay's HOST:PORT, and SMTP_LOGIN is user:password@HOST if it needs a login. MAIL_FROM is the sender's address, and SITE_URL is where a mail's links lead.
