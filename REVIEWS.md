# Reviews

## 2027-01-08, at 8d6cfaf
Ann is the boss, and Bo and Cy drive for her. Bo's account says "Bo Larsen", and her Crew screen says "Bo". Unless it says otherwise, a case starts with a new corn field, with Tom at 2/3 and Lena at 1/3.

### What was tried
- **On the built server:** 6,000 random steps by the boss, drivers, an owner and a stranger, in fields of 1 to 12 owners, with kills and restarts. Totals, next names, splits, what's owed and year's totals all agreed with a separate tally in exact fractions. Also eight taps at once, a repeat after a restart, odd shares and numbers, and 5,000 tickets in one field, whose screen's data then came in 33 ms.
- **On the page:** forms and dialogs that someone else overtakes, reloads, lost replies, odd weights, odd text in the download, random clicks, and a 360-pixel phone.

Nothing panicked, nothing saved was lost, and nobody saw or changed what isn't theirs.

### Bugs
**1. A driver can have two loads on the road, so one truck counts twice.**
- Input: Ann types "Bo" as the driver and takes load 1, at 50,000 lb. Bo opens the field, taps "Take this load" for the same truck, and enters its ticket of 51,000 lb.
- Right answer: Bo's tap is refused, naming load 1, as his missed ticket would be. NOTES.md says "A driver has one load on the road from a field at a time", and that "Bo" and "Bo Larsen" are one driver. It lets the boss have several only "for drivers without a phone". SPEC.md rules out counting twice.
- What it did: Bo got load 2 with no warning, and was told to deliver under Lena, while load 1 had his truck going to Tom. One truck then counted as 101,000 lb: 50,000 for Tom and 51,000 for Lena. Only Ann can cancel load 1. It also happens if Bo takes his load first, and Ann then takes one for "Bo".

**2. The split that the last driver reads to the scale house goes out of date, with no warning.**
- Input: load 1 is weighed at 50,000 lb for Tom. Cy takes load 2 for Lena, at 30,000 lb. Bo takes load 3 as the last, at 50,000 lb, and types a net weight of 50,000. Cy then enters her ticket of 42,000 lb. Five minutes later Bo, who has typed no pounds under either name, reads out the split as his card tells him to, and saves it.
- Right answer: Tom 44,667 lb and Lena 5,333 lb, or a warning that the suggestion has changed. By rule 5 of NOTES.md, the split "puts nobody over", and "evens everyone up whenever one load can".
- What it did: his form kept Tom 36,667 and Lena 13,333, while "Splitting the last load", on the same screen, had the right figures. Once he saved, Lena owed Tom 8,000 lb, and the field asked for the ticket to be rewritten. The form also keeps its old split if Ann changes the fractions, and if she reopens the field so that his card says "Deliver load 3 under Tom".

**3. On a phone, one long word runs off the driver's card, where it can't be read.** This one is minor.
- Input: Tom's "Deliver to" is a map link of 41 characters with no spaces. Bo takes a load on a screen that's 360 pixels wide.
- Right answer: the link wraps, since the card is where a driver reads it.
- What it did: its last 8 or so characters were white on white, or off the screen. A name such as "Hendrickson Family Irrevocable Trust, c/o FirstNationalBankOfNebraska" lost the ends of all its lines.

### For the owner to decide
Each of these was seen, and fits README.md and NOTES.md, but could hurt a user.
- **Should a year's total say when it leaves out a field, or match owners by address?** Four fields had Lena's address, and tickets of 10,000, 20,000, 40,000 and 80,000 lb. The first two call her "Lena O'Brien". The third has the curly apostrophe that phones type, and the fourth has two spaces, which the page draws as one. She was sent 2 fields and 30,000 lb, and not 150,000 lb.
- **Should one owner's year have different totals for different readers?** This is the open question in NOTES.md. Lena had 110,000 lb in three fields, one of which lacked her address. On the same field's screen, Ann was sent 110,000 lb and Lena 100,000 lb, and nothing says why.
- **Should a year's total add up two different people?** In the field that lacked her address, Lena's total was 150,000 lb, of which 40,000 lb belonged to a Lena with another address.
- **Should a ticket's number be refused if it's in another of the crew's fields?** Ticket 101, for 50,000 lb, was accepted in two fields, and counted as 100,000 lb in Tom's year.
- **Should a missed ticket that looks like a repeat be questioned?** The same one with no number was accepted twice. With a load on the road for "Bo", so were tickets for "Bobby", and for "Bo Larsen" typed with two spaces.
- **Should a driver be able to change a field that's been settled?** After Lena had paid Tom 10,000 lb, Bo corrected her 50,000 lb ticket to 1 lb for Tom, and Tom then owed her 33,334 lb. The earlier figures are kept, but nobody is told.
- **Should a rewrite be asked for when it wouldn't lessen what's owed?** Four equal owners had missed tickets of 50,000, 45,000, 15,000 and 10,000 lb, and Ann finished the field. It said "To even up, ask the elevator to rewrite load 4", and offered that in place of settling. But 35,000 lb is owed either way.

### What's called proved
Two slips were planted in a copy, and all 177 claims were still proved, though the tests caught both. The committed code has neither.
- With `Settlement.other_half` giving none for a carry that was received, undoing one from that field left it counting in the other.
- With `Settlement.is_party` leaving out the owner who was owed, that owner was no longer kept from being removed.

## 2027-01-08, at 97276ab
A second review, of what the first left out. The code hasn't changed since, so the three bugs above are still open. The people, and the field that a case starts with, are as above.

### What was tried
- **Saved data:** upgrading from three earlier releases and going back, a journal that's cut short, altered or missing, two servers on one folder, and a full disk and then a power loss during a carry. With 1,000 fields of 50 tickets each, the first screen's data came in 0.12 s.
- **Accounts:** lookalike addresses, invitations, a disabled boss, an ADMIN_EMAIL that's a member's, access taken away from an open screen, and a session that ends while a ticket is being typed.
- **On the page:** two people editing one field or ticket, leaving a half-typed form and coming back, four other languages' numbers, searching and filtering loads, a tablet, a phone on its side, and the print view.

Nothing panicked, nothing saved was lost, and nobody saw or changed what isn't theirs. The Dockerfile and out/backup weren't tried, since this toolchain lacks the part that `stet deploy` needs.

### Bugs
**4. After "Use theirs", mending a ticket's net weight replaces its saved split with a suggestion.** It takes two people correcting one ticket at once, so it should be rare.
- Input: Bo has entered load 1, as 48,000 lb for Tom. Ann opens it and chooses "Split between owners". Meanwhile Bo corrects it to what the elevator wrote, which is Tom 28,000 lb and Lena 20,000 lb. Ann presses "Save correction", is told that it has changed, and chooses "Use theirs" for both lines, so her form has Bo's pounds. She then changes the net weight to 48,020 and saves.
- Right answer: the form keeps 28,000 and 20,000, and the save is refused until they add up, as for any other saved split. NOTES.md says "Once any of its pounds are typed or saved, they stay until the person asks for a new suggestion."
- What it did: the lines changed to Tom 32,013 and Lena 16,007 with no message, and that was saved. A 20 lb correction took 3,993 lb from Lena, and the ticket no longer says what the elevator wrote.

### For the owner to decide
Each of these was seen, and README.md and NOTES.md don't plainly rule it out, but it could hurt a user.
- **Should owners be able to see that a field's terms were changed?** In a finished field where Lena owed Tom 10,000 lb, Ann changed Lena's third to a quarter, and Lena then owed 20,000 lb. Ann then swapped the two names, and all three tickets changed names but still said "Weighed". Unlike a correction, neither left a mark or any earlier figures.
- **Should a field say whose it is, and which year's?** Max gave his crew the name of Ann's, added Bo as a driver, and entered a field like hers. Bo's first screen had two identical cards, and the two fields' screens were the same word for word, so he could take a load in the wrong one. "Carry to" also lists two fields with one name identically.
- **Should the last load's card say where to deliver it?** Tom's "Deliver to" was "Farmers Co-op", and all of the last load was his. Bo's card said "Split it", and the place was nowhere on his screen, though a whole load's card has it.
- **Should a missed ticket start with no name, and question an odd weight?** Bo typed only 5100, in a field whose usual load is 50,000 lb. It was saved under Tom, who is listed first, and became Bo's next estimate. Weighing a load at that would have warned him.
- **Should filtering loads by a name include that owner's split tickets?** Lena had a whole ticket of 50,000 lb, and 30,000 lb of a split one. Filtering by "Lena" listed only the first, since the other is under "Tom + Lena".
- **Is a few pounds close enough?** A last load that was due as 16,667 and 33,333 lb was written to the nearest 20 lb, as truck scales weigh. The field then said "Lena owes Tom 7 lb, or 0 bu", and "ask the elevator to rewrite load 2".
- **Should joining refuse an address that a boss can't enter?** Called directly, the server let lena@müller-hof.de join, but refused that address on a field. A field with its other spelling, lena@xn--mller-hof-q9a.de, wasn't shown to her. Chromium converted the address that the boss typed, and other browsers weren't tried.
