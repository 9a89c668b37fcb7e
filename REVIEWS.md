# Reviews

## 2027-01-08, at 8d6cfaf
Ann is the boss, and Bo and Cy drive for her. Bo's account says "Bo Larsen", and her Crew screen says "Bo". Unless it says otherwise, a case starts with a new corn field, with Tom at 2/3 and Lena at 1/3.

### What was tried
- **On the built server:** 6,000 random steps by the boss, drivers, an owner and a stranger, in fields of 1 to 12 owners, with kills and restarts. Totals, next names, splits, what's owed and year's totals all agreed with a separate tally in exact fractions. Also eight taps at once, a repeat after a restart, odd shares and numbers, and 5,000 tickets in one field, whose screen's data then came in 33 ms.
- **On the page:** forms and dialogs that someone else overtakes, reloads, lost replies, odd weights, odd text in the download, random clicks, and a 360-pixel phone.

Nothing panicked, nothing saved was lost, and nobody saw or changed what isn't theirs.

### Bugs
**1. A driver can have two loads on the road, so one truck counts twice.**
- Input: Ann types "Bo" as the driver and takes load 1, at 50,000 lb. Bo opens the field, taps "Take this load" for the same truck, and enters its ticket of 51,000 lb.
- Right answer: Bo's tap is refused, naming load 1, as his missed ticket would be. NOTES.md says "A driver has one load on the road from a field at a time", and that "Bo" and "Bo Larsen" are one driver. It lets the boss have several only "for drivers without a phone". SPEC.md rules out counting twice.
- What it did: Bo got load 2 with no warning, and was told to deliver under Lena, while load 1 had his truck going to Tom. One truck then counted as 101,000 lb: 50,000 for Tom and 51,000 for Lena. Only Ann can cancel load 1. It also happens if Bo takes his load first, and Ann then takes one for "Bo".

**2. The split that the last driver reads to the scale house goes out of date, with no warning.**
- Input: load 1 is weighed at 50,000 lb for Tom. Cy takes load 2 for Lena, at 30,000 lb. Bo takes load 3 as the last, at 50,000 lb, and types a net weight of 50,000. Cy then enters her ticket of 42,000 lb. Five minutes later Bo, who has typed no pounds under either name, reads out the split as his card tells him to, and saves it.
- Right answer: Tom 44,667 lb and Lena 5,333 lb, or a warning that the suggestion has changed. By rule 5 of NOTES.md, the split "puts nobody over", and "evens everyone up whenever one load can".
- What it did: his form kept Tom 36,667 and Lena 13,333, while "Splitting the last load", on the same screen, had the right figures. Once he saved, Lena owed Tom 8,000 lb, and the field asked for the ticket to be rewritten. The form also keeps its old split if Ann changes the fractions, and if she reopens the field so that his card says "Deliver load 3 under Tom".

**3. On a phone, one long word runs off the driver's card, where it can't be read.** This one is minor.
- Input: Tom's "Deliver to" is a map link of 41 characters with no spaces. Bo takes a load on a screen that's 360 pixels wide.
- Right answer: the link wraps, since the card is where a driver reads it.
- What it did: its last 8 or so characters were white on white, or off the screen. A name such as "Hendrickson Family Irrevocable Trust, c/o FirstNationalBankOfNebraska" lost the ends of all its lines.

### For the owner to decide
Each of these was seen, and fits README.md and NOTES.md, but could hurt a user.
- **Should a year's total say when it leaves out a field, or match owners by address?** Four fields had Lena's address, and tickets of 10,000, 20,000, 40,000 and 80,000 lb. The first two call her "Lena O'Brien". The third has the curly apostrophe that phones type, and the fourth has two spaces, which the page draws as one. She was sent 2 fields and 30,000 lb, and not 150,000 lb.
- **Should one owner's year have different totals for different readers?** This is the open question in NOTES.md. Lena had 110,000 lb in three fields, one of which lacked her address. On the same field's screen, Ann was sent 110,000 lb and Lena 100,000 lb, and nothing says why.
- **Should a year's total add up two different people?** In the field that lacked her address, Lena's total was 150,000 lb, of which 40,000 lb belonged to a Lena with another address.
- **Should a ticket's number be refused if it's in another of the crew's fields?** Ticket 101, for 50,000 lb, was accepted in two fields, and counted as 100,000 lb in Tom's year.
- **Should a missed ticket that looks like a repeat be questioned?** The same one with no number was accepted twice. With a load on the road for "Bo", so were tickets for "Bobby", and for "Bo Larsen" typed with two spaces.
- **Should a driver be able to change a field that's been settled?** After Lena had paid Tom 10,000 lb, Bo corrected her 50,000 lb ticket to 1 lb for Tom, and Tom then owed her 33,334 lb. The earlier figures are kept, but nobody is told.
- **Should a rewrite be asked for when it wouldn't lessen what's owed?** Four equal owners had missed tickets of 50,000, 45,000, 15,000 and 10,000 lb, and Ann finished the field. It said "To even up, ask the elevator to rewrite load 4", and offered that in place of settling. But 35,000 lb is owed either way.

### What's called proved
Two slips were planted in a copy, and all 177 claims were still proved, though the tests caught both. The committed code has neither.
- With `Settlement.other_half` giving none for a carry that was received, undoing one from that field left it counting in the other.
- With `Settlement.is_party` leaving out the owner who was owed, that owner was no longer kept from being removed.
