# Notes

## Open questions
None.

## Rules that always hold

### Who may see and do what
| Person | Sees | Does |
|-|-|-|
| A crew's boss | The crew, its fields, and the email addresses that they entered | Adds and removes drivers. Enters, edits, finishes and reopens fields. Takes loads, and weighs, corrects or cancels anyone's. Records and undoes settlements |
| A driver | The fields of each crew that they drive for | Takes loads, weighs and corrects their own, and cancels their own until they're weighed. Finishes or reopens a field only by taking or canceling its last load |
| An owner | Only the fields in which they have a share, with the other owners' totals there | Changes nothing in a field |
| The site's admins and staff | Accounts, and no more fields than anyone else | Invite and disable accounts |
| Anyone else | No field, nor whether one exists | May start a crew of their own |

### Grain
1. The next load goes to the owner furthest below their fraction, counting settlements and the loads that other drivers have already taken. That's whoever is the most pounds short of their fraction of everything hauled. A tie goes to the larger fraction, and then to whoever is listed first.
2. A real weight replaces its estimate. No load counts twice, and a weighed load never goes back to an estimate.
3. A field's fractions add up to exactly the whole crop.
4. Every pound that counts is under the name of one of the field's owners.
5. Splitting the last load neither makes nor loses a pound, gives nothing to an owner who already has their share, puts nobody over theirs, and evens everyone up whenever one load can.
6. No load is ever erased, and who took it and when never changes. A canceled one stays in the list, and counts for nobody.
7. Nobody takes a load from a finished field.
8. No load is taken for a driver on the crew who already has one on the road from that field, whoever takes either. Nor is a missed ticket saved while the same driver has one.
9. A ticket's earlier figures are never lost or altered, and never count.

### Settling
10. Settling never makes or loses a pound, or changes a ticket. A carry counts in both of its fields or in neither.
11. When it's saved, a settlement takes neither owner past their fair share of the field that it settles.
12. No settlement is ever edited or erased. An undone one stays listed, with when it was undone, and counts for nobody.
13. A carry's other field is named only to those who may see that field.
14. A carry is refused if it would put over a trillion pounds of settlements in one field. Carrying and undoing could otherwise double them until the figures overflow.

### A year's total
15. It counts each weighed ticket in the fields that it covers once, and nothing else.
16. It has no effect on who's over or short, whose load is next, the last load's split or what's owed.
17. It covers no field that its reader may not see. An owner can therefore read a smaller total than the crew does, even under their own name if a field lacks their address.

## Other rules that a user would notice

### People and crews
- Anyone with an account may run one crew, and may also drive for others and own shares. There's no limit on fields.
- Drivers and owners are matched to accounts by email address, ignoring case, whether they join before or after they're entered. The app doesn't mail them. An owner needs no address, and then can't sign in to see the field.
- A driver is on the crew from when they're added, even before they join, until they leave or are removed. They then lose its fields at once, and only watch any in which they have a share. Their loads stay, and the boss can weigh them.
- Anyone may hide a crew that they don't run, and show it again. Its fields, present and future, are then neither shown on their first screen nor sent to it, even if they lose their place or their shares and get them back. It changes nobody's shares or access, and the boss isn't told.
- The screen for hiding fetches no fields. It lists each other crew that someone drives for or has a share with, by its name, its boss's name, and how many of its fields they may see.

### Fields and their owners
- A field has 1 to 12 owners with different names. A share is typed as 1/3 or 40%, and is kept exactly, so 33.33% three times is refused.
- Names are shown as they were typed. When they're compared, any blank counts as a space, and ', ‘ and ’ are one apostrophe.
- The boss may change fractions and owners' names at any time, and the change covers loads already hauled. An owner can't be removed while their name is on a load or a settlement that counts, and a carry that counts keeps both of its fields' crops from changing. A field that has had a load or a settlement can't be deleted, and a copy of it has neither.
- Owners in two fields are one, for a carry or a year's total, if they have the same name and not two different email addresses.
- A field from an earlier release may have two spellings of one name as two owners, each with her own tickets. Other fields match whichever is listed first, unless her address differs from theirs, and the other has no year's total or carry with them. It can be edited so long as both names are left as they are or made different, and a copy has to tell them apart.

### Which loads are one driver's
- A driver on the crew goes by their name on the Crew screen and by their account's. A load is listed under the account name of whoever entered it, unless the boss types another.
- **A new load goes by driver** (rule 8). A load that a driver took is for them alone, and one that the boss took is for every driver who goes by the name that was typed. So the boss may have several out for someone who isn't on the crew, or with a blank name. A blank one doesn't stop a driver who has the boss's name from taking a load, unless it was saved before those were marked.
- **A missed ticket goes by name** (rule 8). It waits for any load that's listed under the same name, or under the other name of a driver who has that one, whoever entered either. That includes a namesake's load, and the boss's blank one if the driver has the boss's name. If the Crew screen calls two people "Bo", then "Bo" matches both, but their account names don't match each other.
- Either refusal gives the first load's number and says who can enter its ticket, even in a finished field.
- Only the boss can weigh or cancel a load that the boss took for a driver. That driver's field screen and first screen give its number and the name to deliver under, in place of the next name. If it's to be split, they're told to ask the boss for the pounds.

### Taking a load
- The name is settled when the load is taken. If another driver got in first, it can differ from the one that was showing, and the driver is told.
- A load weighs 1 to 200,000 lb. Its estimate counts until it's weighed or canceled, however long that takes.
- An estimate starts as the driver's latest whole ticket from the field, or else the field's usual load, and can be changed. For a driver, that's among the loads that they entered. For the boss it goes by the name that's typed, as a missed ticket does, and a blank means the boss. It follows that name until the boss types an estimate, and starts afresh for the next load.

### Tickets
- Grain is divided by the net pounds on the ticket, so moisture and dockage don't count. Bushels are only shown, at the crop's standard weight. There are no metric units.
- A ticket records the name that the load was really delivered under, even if the app asked for another, and for a split load the pounds that the elevator really wrote.
- A ticket's number is optional, and can be used once in a field, ignoring case.
- A missed ticket can be added even to a finished field, and is dated when it's entered.
- A ticket's split starts as a suggestion, which follows its net weight and nothing else, since it may have been read out. Once any of its pounds are typed or saved, they stay until the person asks for a new suggestion. That includes pounds that someone else saves while the form is open, once they show in it.
- While a suggestion differs from a fresh one, a notice above it gives the new pounds, and one tap takes those. If the net weight is blank or can't be read, the notice goes by the weight that was last split. Typed or saved pounds get no notice.
- A driver may correct their own ticket to any weight and name, even in a finished field, and it's then marked as corrected. Saving it unchanged adds nothing.
- Everyone who sees the field can read a load's earlier figures, oldest first, even once it's canceled. Those are the ticket number and the pounds under each name as it stood then, with who corrected it and when. They reserve no ticket number. A ticket that was corrected before they were kept has only its mark for that correction.
- The download lists only weighed loads as they stand now, with a row for each name on a ticket.

### The last load
- Taking the last load finishes the field, and canceling that load reopens it.
- If the boss finishes a field, its last load is the newest uncanceled one that was taken in the app, or else the newest uncanceled missed ticket. Loads that were saved before missed tickets were marked count as taken in the app. If it's still on the road, it keeps its name, and its driver is told to split it unless it has already been weighed.
- If the last load is too small to even everyone up, those who are short share it by how short they are, and the field says who is still over or short.
- If other trucks' tickets differ from the estimates that the split counted, the field says how to rewrite the last one. Once an owner has settled pounds, it does so only if that would lessen what's owed.
- While anything is owed, the page never says that the last load was split just as it should be. If it offers a rewrite, it says not to settle the same pounds too.

### Settling up
- Once a field is finished with no load on the road, everyone who sees it is told who owes whom, in pounds and bushels. In the owners' listed order, the first who's over owes the first who's short as much as evens either, and so on.
- The boss records a settlement only in such a field. It goes from any owner who's over to any who's short, for whole pounds, from 1 up to the smaller of their two gaps as they stand when it's saved. The form starts from a line of what's owed, and a refusal says why.
- A settlement is either paid, with an optional note of up to 100 characters, or carried to an unfinished field of the same crew and crop that has both owners. The boss is offered only fields that qualify, and may undo a settlement at any time, and a carry from either field.
- In the field that it settles, its pounds come off the owner who owed, and go to the other. A carry does the opposite in the field that receives it.
- Settlements count in who's over or short, whose load is next, the last load's split and what's owed, but not in fair shares, weighed pounds, bushels or the download. Each owner's settled pounds are shown beside those on the field's screen. On a bar, pounds that settling added are a block, and those that it took off move the mark along.
- Everyone who sees a field can read its settlements, oldest first, with the kind, owners, pounds, note, and who recorded each and when. A carry is listed in both fields. A settlement follows a renamed owner, and if an undone one's owner is removed, it shows the name that they had when it was recorded.
- Later changes to tickets or fractions, and reopening, leave settlements as recorded, and any new difference shows as usual.

### A year's total
- Only a field's screen has it, as a line under each owner's totals, such as "2027 corn, 2 fields: 125,000 lb · 2,232 bu". It's left out when it would cover only this field.
- It covers the crew's fields of the same crop and year in which that owner has a share, finished or not, and whether or not they have a ticket there. Each is compared with the field on the screen, so a Lena with no address there matches every Lena, even two whose addresses differ.
- A field's first load gives it its year, even if that load was canceled. A field that has had no load shows no line, and isn't counted.
- The pounds are the owner's weighed tickets as they stand now, with only their own part of a split one. Bushels are worked out from that total.
