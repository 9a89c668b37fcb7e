# Notes

## Open questions
None.

## Rules that always hold

### Who may see and do what
| Person | Sees | Does |
|-|-|-|
| A crew's boss | The crew, its fields, and the email addresses that they entered | Adds and removes drivers. Enters, edits, finishes and reopens fields. Takes loads, and weighs, corrects or cancels anyone's. Records and undoes settlements |
| A driver | The fields of each crew that they drive for | Takes loads, weighs and corrects their own, and cancels their own until they're weighed. Finishes or reopens a field only by taking or canceling its last load |
| An owner | Only the fields in which they have a share, with the other owners' totals there | Changes nothing in a field |
| The site's admins and staff | Accounts, and no more fields than anyone else | Invite and disable accounts |
| Anyone else | No field, nor whether one exists | May start a crew of their own |

### Grain
1. The next load goes to the owner furthest below their fraction, counting settlements and the loads that other drivers have already taken. That's whoever is the most pounds short of their fraction of everything hauled. A tie goes to the larger fraction, and then to whoever is listed first.
2. A real weight replaces its estimate. No load counts twice, and a weighed load never goes back to an estimate.
3. A field's fractions add up to exactly the whole crop.
4. Every pound that counts is under the name of one of the field's owners.
5. Splitting the last load neither makes nor loses a pound, gives nothing to an owner who already has their share, puts nobody over theirs, and evens everyone up whenever one load can.
6. No load is ever erased, and who took it and when never changes. A canceled one stays in the list, and counts for nobody.
7. Nobody takes a load from a finished field.
8. No load is taken for a driver on the crew who already has one on the road from that field, whoever takes either. Nor is a missed ticket saved while the same driver has one.
9. A ticket's earlier figures are never lost or altered, and never count.

### Settling
10. Settling never makes or loses a pound, or changes a ticket. A carry counts in both of its fields or in neither.
11. When it's saved, a settlement takes neither owner past their fair share of the field that it settles.
12. No settlement is ever edited or erased. An undone one stays listed, with when it was undone, and counts for nobody.
13. A carry's other field is named only to those who may see that field.
14. A carry is refused if it would put over a trillion pounds of settlements in one field. Carrying and undoing could otherwise double them until the figures overflow.

### A year's total
15. It counts each weighed ticket in the fields that it covers once, and nothing else.
16. It has no effect on who's over or short, whose load is next, the last load's split or what's owed.
17. It covers no field that its reader may not see. An owner can therefore read a smaller total than the crew does, even under their own name if a field lacks their address.

## Other rules that a user would notice
- Anyone with an account may run one crew, and may also drive for others and own shares.
- Drivers and owners are matched to accounts by email address, ignoring case, whether they join before or after they're entered. The app doesn't mail them. An owner needs no address, and then can't sign in to see the field.
- A driver may leave a crew. One who leaves or is removed loses the crew's fields at once, and only watches any in which they have a share. Their loads stay, and the boss can weigh them.
- Nobody has to accept a crew or a share, and there's no limit on fields. Anyone may hide a crew that they don't run, and show it again. Its fields, present and future, are then neither shown on their first screen nor sent to it. That lasts even if they lose their place or their shares with the crew, and get them back. It changes nobody's shares or access, and the boss isn't told.
- The screen for hiding is at /crews, and fetches no fields. It lists each crew that someone drives for or has a share with, apart from their own, by its name, its boss's name, and how many of its fields they may see.
- Owners' and drivers' names are compared as README.md says under "Matching by name", and are shown as they were typed.
- A field has 1 to 12 owners with different names. One that was saved with two spellings of a name can still be edited, so long as both are left as they are or made different. A copy of it has to tell them apart.
- A share is typed as 1/3 or 40%, and is kept exactly, so 33.33% three times is refused.
- The boss may change fractions at any time, and the change covers loads already hauled. So does a change to an owner's name. An owner whose name is on a load that counts can't be removed, and a field that has had a load can't be deleted.
- The name is settled when the load is taken. If another driver got in first, it can differ from the one that was showing, and the driver is told.
- A driver is on the crew from when they're added, even before they join. A load that the boss takes for one holds them up, but only the boss can weigh or cancel it. A second load's refusal gives the first one's number and says who can enter its ticket, even in a finished field.
- While the boss has a load out for a driver, that driver's field screen and first screen give its number and the name to deliver under, in place of the next name. If it's to be split, they're told to ask the boss for the pounds.
- The boss may have several loads out for someone who isn't on the crew, or with a blank name. A blank one doesn't stop a driver who has the boss's name from taking a load, unless it was saved before those were marked. It does hold up that driver's missed ticket.
- A driver's estimate starts as the latest whole ticket among the loads that they entered from the field, or else the field's usual load, and they can change it.
- The boss's estimate starts as the field's latest whole ticket of the driver whose name is typed, or else the usual load. A blank name means the boss. It follows the name until the boss types an estimate, and starts afresh for the next load.
- An estimate counts until its load is weighed or canceled, however long that takes.
- Grain is divided by the net pounds on the ticket, so moisture and dockage don't count. Bushels are only shown, at the crop's standard weight. There are no metric units.
- A load weighs 1 to 200,000 lb.
- A ticket records the name that the load was really delivered under, even if the app asked for another, and for a split load the pounds that the elevator really wrote.
- A ticket's split starts as a suggestion, which follows its net weight. Once any of its pounds are typed or saved, they stay until the person asks for a new suggestion. That includes pounds that someone else saves while the form is open, once they show in it.
- Nothing else that happens changes a suggestion's pounds, since they may have been read out. While they differ from a fresh one, a notice above them gives the new pounds, and one tap takes those. The old ones can still be saved. If the net weight is blank or can't be read, the notice goes by the weight that was last split. Typed or saved pounds get no notice.
- A ticket number is optional, and can be used once in a field, ignoring case.
- A load that was hauled without being taken in the app can be added from its ticket, even to a finished field. It's dated when it's entered. While its driver has a load on the road from the field it's refused, whoever took that load and whoever enters the ticket. The refusal gives the load's number, and says who can enter its ticket.
- For a missed ticket or an estimate, loads have the same driver if they're listed under the same name. Someone's account name and their name on the Crew screen are the same driver, for as long as they're on the crew. If that screen calls two people "Bo", then "Bo" matches both, but their account names don't match each other.
- A driver's two names count as one from the moment that the boss enters their address. So a boss may test a guess at the account name behind an address, by which estimate is suggested or which load or missed ticket is refused. The name itself is never sent for this.
- Taking the last load finishes the field, and canceling that load reopens it. If the boss finishes a field, the last load is the newest uncanceled one that was taken in the app, and only if there's none is it the newest uncanceled missed ticket. Loads that were saved before missed tickets were marked count as taken in the app. If the last load is still on the road, it keeps its name, and its driver is told to split it unless it has already been weighed.
- If the last load is too small to even everyone up, owners who are over get none of it, the rest share it by how short they are, and the field says who is still over or short.
- The last load's split counts other trucks at their estimates. If their tickets then differ, the field says how to rewrite the last one.
- A driver may correct their own ticket to any weight and name, even in a finished field.
- A corrected ticket is marked as corrected. Each correction keeps the ticket number and the pounds under each name that it replaced, with who corrected it and when. Everyone who sees the field can read those from the list of loads, oldest first, even once the load is canceled. Saving an unchanged ticket adds nothing.
- Earlier figures keep each name as it stood at the correction, even if that owner is later renamed or removed. They reserve no ticket number, and aren't in the download. A ticket that was corrected before they were kept has only its mark for that correction.
- The download lists only weighed loads, with a row for each name on a ticket.

### Settling up
- Once a field is finished with no load on the road, everyone who sees it is told who owes whom, in pounds and bushels. In the owners' listed order, the first who's over owes the first who's short as much as evens either, and so on.
- While anything is owed, the page never says that the last load was split just as it should be. If it also offers a rewrite of the last ticket, it says not to do both for the same pounds. Once an owner has settled pounds, a rewrite is offered only if it would lessen what's owed.
- The boss records a settlement only in such a field. It goes from any owner who's over to any who's short, for whole pounds, from 1 up to the smaller of their two gaps as they stand when it's saved. The form starts from a line of what's owed, and a refusal says why.
- A settlement is either paid, with an optional note of up to 100 characters, or carried to another field. That field has to be the same crew's, have the same crop and not be finished. Both owners have to be in it under the same names, and neither may have two different email addresses in the two fields. The boss is offered only fields that qualify.
- In the field that it settles, its pounds come off the owner who owed, and go to the other. A carry does the opposite in the field that receives it.
- Settlements count in who's over or short, the bars, whose load is next, the last load's split and what's owed. Fair shares are fractions of what was hauled from that field. Weighed pounds, bushels and the download are the tickets' own, and each owner's settled pounds are shown beside them on the field's screen. On a bar, pounds that settling added are a block, and those that it took off move the mark along.
- Everyone who sees a field can read its settlements, oldest first, with the kind, owners, pounds, note, and who recorded each and when. A carry is listed in both fields.
- The boss may undo a settlement at any time, and a carry from either field.
- Correcting, canceling or adding a ticket, changing fractions and reopening all leave settlements as recorded, and any new difference shows as usual. A settlement follows a renamed owner. If an undone one's owner is removed, it shows the name that they had when it was recorded.
- While a settlement counts, neither of its owners can be removed from its fields, and a carry keeps both fields' crops from changing. A field with any settlement listed can't be deleted. Copying a field copies none.

### A year's total
- On a field's screen, each owner has a line under their totals, such as "2027 corn, 2 fields: 125,000 lb · 2,232 bu". It's left out when it would cover only this field, and isn't on the first screen or in the download.
- It covers the crew's fields of the same crop and year in which that owner has a share, finished or not, and whether or not they have a ticket there. Someone who isn't on the crew gets only those in which they have a share themselves.
- A field's year is the calendar year, in UTC, in which its first load was entered, even if that load was canceled. A field that has had no load shows no line, and isn't counted.
- An owner in another field is this field's owner just as for a carry. Each field is compared with the one on the screen, so a Lena with no address there matches every Lena, even two whose addresses differ.
- The pounds are the owner's weighed tickets as they stand now, with only their own part of a split one. Bushels are worked out from that total.
