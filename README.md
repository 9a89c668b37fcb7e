# Whose Load Is Next

A rented field is often paid for with a fraction of its crop. This web app helps a harvesting crew divide that crop between tenant and landlord by the truckload.

The crew's boss enters each field's owners and their fractions. A driver taps once on leaving the field, is given the name to deliver under, and enters the ticket at the scale. Each load goes to whoever is furthest short, and the last one is split to even everyone up. Owners watch their totals for the field and the year, and download the tickets. If a field still ends uneven, the app says who owes whom, and the boss records that as paid or carries it to another field.

## Hauling your first field
You need Stet, and Node 22.15 or later. Start the server from this folder:

    stet run --watch

1. Open http://127.0.0.1:8081 and choose **Create an account**. Enter ann@example.com, the name Ann and a password, and press **Join**. No mail is sent, so copy the code that the server prints, and press **Join** again.
2. Name your crew Ann's Harvesting, and press **Start my crew**.
3. Press **Add a field**. Call it North Quarter, choose Corn, and make the usual load 50000. Name the first owner Tom and the second Lena, leave their shares at 2/3 and 1/3, and press **Save field**.
4. The screen says that the next load goes to Tom. Press **Take this load**, and a card says "Deliver load 1 under Tom". The load counts as 50,000 lb until it's weighed. Type a net weight of 51000, and press **Save ticket**.
5. Haul two more loads in the same way. The app picks each name:

   | Load | Goes to | Net weight | Tom is then | Lena is then |
   |-|-|-|-|-|
   | 1 | Tom | 51000 | 17,000 lb over | 17,000 lb short |
   | 2 | Lena | 48000 | 15,000 lb short | 15,000 lb over |
   | 3 | Tom | 52000 | 2,333 lb over | 2,333 lb short |

6. One small load is left. Change the estimate to 30000, tick **This is the field's last load, so split it**, and press **Take this load**. The card says "Split it". Type a net weight of 29000, and the form fills in 17000 for Tom and 12000 for Lena, which you would read to the scale house. Press **Save ticket**.

The screen now says "This field is finished", and both owners are "Even". Tom has 120,000 lb · 2,143 bu, and Lena has 60,000 lb · 1,071 bu.

On a real crew, add the drivers on the Crew screen, and give each owner's email address on the field. They join with the address that you entered, and each driver takes their own loads. NOTES.md has the rest of the rules.

## Limits
Taking a load needs a signal. Without one, haul it under your best guess and add it afterward as a missed ticket, and the next loads make up the difference.

The app knows a truck only by its driver, so one can still count twice:
- The boss may take a load with a blank name, or under one that no driver goes by, such as "Bobby" for "Bo". That load isn't known to be Bo's, and he can take another.
- A load can be entered again as a missed ticket, unless its number gives it away or it's still on the road under its driver's name.
- A ticket can be entered in two fields, even with the same number, and a year's total then counts both.

Two drivers with one name can hold each other up. Different names on the Crew screen tell them apart when the boss takes a load. But if their accounts have the same name, either's missed ticket still waits for a load that the other took.

Owners are matched between fields by name, and so are drivers when the boss types one. Case, extra spaces, the kind of apostrophe and how an accent was typed make no difference. Nothing else is guessed, so "Lena OBrien" isn't "Lena O'Brien".

A field's year is the calendar year, in UTC, in which its first load was entered. A harvest that runs past New Year can therefore fall in two years.

A suggested split goes out of date when another truck is weighed. The form says so if it has a signal, but the driver can still save the old pounds, which can put an owner over.

Anyone can enter anyone's address as a driver's or an owner's. “Hide or show crews”, at /crews, keeps such a crew's fields off your first screen. A boss who enters your address can also test a guess at your account's name, by which estimate is suggested or which load or ticket is refused, though the name is never sent for this. Someone who sees two fields can tell from a year's total that two owners with one name have different addresses, but not what those are.

## What's proved, and what's only tested
`stet prove` proves the claims, and `stet test` runs the tests, which need Chromium. An owner's fair share is their fraction of what was hauled.

These are proved, for every request:
- **The right owner gets each load.** A whole load is taken only for the owner who is furthest below their fraction, counting settlements and the trucks on the road. The name that the server shows is the one that it would save, if nothing changed first. No load is taken from a finished field.
- **The last load's split is fair.** It adds up to the load and puts nobody over, and it evens everyone up unless someone is already past their share. That's for the totals when it's worked out, with other trucks at their estimates.
- **Each load counts once.** A ticket replaces its estimate, and credits each name with just the pounds that it gives. Totals leave out canceled loads and a corrected ticket's earlier figures.
- **A driver on the crew has one load out from a field,** whoever takes it, and can always take one from an unfinished field when none is out for them. A missed ticket is refused while a load is on the road under its driver's name. Which spellings are one name is only tested.
- **The record stands.** No load or settlement is erased, and no settlement is edited. A correction keeps the figures that it replaces, with who changed them and when.
- **What's owed would make everyone exactly even.** A settlement gives one owner just what it takes from another, and takes neither past their fair share of the field that it settles. A carry is saved and undone in both of its fields.
- **A year's total counts each weighed ticket once,** over the crew's fields of that crop and year that have the same owner and that the reader may see.
- **People change only what's theirs.** Only the boss changes a crew or a field's terms, or settles up, though a driver may leave. Only the crew enters loads, and a driver changes only their own.
- **Only its crew and its owners can open a field.** Anyone else who asks to see it is refused just as if it didn't exist. Only the boss can fetch the form that has the owners' addresses.

The proofs cover requests that finish, and not ones that panic, which save nothing. They trust Stet's store, and that sign-in found the right person. They say nothing of rows that another release saved, or of how long a reply takes. On the page they cover the arithmetic of the split and the bars, and not what's drawn or sent.

Some rules are instead checked on every change. Each pound has to be under one of the field's owners, and a ticket's number can't be used twice in a field. A person's address has to be the one that they sign in with, and only staff can set someone else's name. Whenever the server lists what's owed, it also checks that the pounds over and the pounds short are equal.

Smaller claims sit beside their code, and whatever has no claim is only tested. That includes all that the page shows, the suggested estimates, bushels, the download and the wording of refusals. It also includes that a valid split ticket, percentage, carry or undo is accepted, that a settlement's owners can't be removed, and that no other reply gives away an address or a field. The tests compare generated days with a plain tally book. They also try drivers acting at once, stale screens, lost replies and crashes, and put 2,000 loads, 2,000 settlements and 1,000 fields through the built server.

## Reading the code
The server is in src/, the page is in site/src/, and what both use is in share/.
- share/dividing.stet is the arithmetic, and src/load.stet is how loads add up.
- src/state.stet is what's saved, and src/access.stet says who may see and do what.
- src/rules.stet lists what every change must follow, and src/rules/ has the checks, by subject.
- src/hauling.stet takes a load, src/weighing.stet enters its ticket, and src/finishing.stet ends a field. src/loads_out.stet says whether a driver already has a load out.
- src/spelling.stet says which names are the same, src/roster.stet which names a driver goes by, and src/matching.stet which owners in two fields are one.
- src/owing.stet works out who owes whom, src/settling.stet records and undoes a settlement, and src/carrying.stet says where one may be carried. src/year_totals.stet adds up an owner's year.
- src/contents.stet has the terms that claims use for what's saved, and src/privacy.stet is the proof about refusals.
- src/routes.stet lists the files that the page calls. The page starts in site/src/app.stet, and site/src/split_suggestion.stet decides when a ticket's split is a suggestion.
- The tests' shared helpers are in src/helpers/, and src/first_field.tests plays the example above.

The page uses Stet's look, data table, dialogs, toasts, icons, avatars and relative times. It leaves out the combobox, since a phone's own select is quicker for a few owners or fields, and tabs, menus and tooltips, so that nothing a driver needs is hidden.

## Putting it online
Stet's pages are experimental, and `stet doc KNOWN.pages` lists their known bugs.

For a hosting service, run `stet release --verify --target x86_64-linux-gnu` and then `stet deploy docker`, which adds a Dockerfile and out/backup. Ship everything in out/, and give it these settings. `stet doc DEPLOY BACKUPS` has the rest.
- HOST=0.0.0.0 serves other machines, and PORT is 8080 by default. HOSTS lists the names that people call it by, separated by commas, such as notes.example.com or a router's nas.lan or nas.fritz.box. The server refuses any other, apart from an address or a local name such as localhost.
- STET_BEHIND_PROXY=https says that a proxy in front of it handles TLS. With no proxy, as on a local network, set it to `none`. Passwords and cookies then travel unencrypted.
- DATA is the folder that it saves in, which has to be on a disk that lasts. After the first start, set DATA_THERE=1, so that it won't start empty if that disk is missing. Back it up with `out/backup --from FOLDER --to NEW_FOLDER`, and never with cp.
- ADMIN_EMAIL and ADMIN_PASSWORD add an admin. Use an address that's yours, since its mail can reset the password. If no admin can sign in, a new address adds another.
- SMTP is the mail relay's HOST:PORT, and SMTP_LOGIN is user:password@HOST if it needs a login. MAIL_FROM is the sender's address, and SITE_URL is where a mail's links lead.

A site needs no admin. If it has any, they and their staff manage accounts, and see no more fields than anyone else. Admins can demote or disable each other.
