# Reviews

## 2027-01-09, after "Correct a misread sighting"

**No bug was found.** Three sentences in README.md say more than the page does, and some gaps are
left for the owner. Each example starts from the marking in TICKET.md's cases, and was seen in
Chromium.

### What was tried

- About 900 random steps through the page, 251 of them corrections, against a model written from
  README.md. The queue, weights, doubts, requests, watch list, family lists, marks to check and
  earmarking answers always agreed.
- Correcting twice, back again, and after a confirmation, a request or an earmark. Sending the same
  notes again, and passing corrected notes between two devices.
- A double click, a double tap and Enter twice on **Save correction**. On a phone the second tap can
  land on **Confirm**, and does nothing.
- Two tabs, full storage, a killed browser, a saved marking and a backup that were cut short, backups
  that break the rules, and replacing a marking and getting it back.
- Unclear headings, chat prefixes, remarks and odd separators in notes.
- 2,000 calves with 8,000 sightings, and all 9,999 numbers with 2,500. A paste, a correction or a
  confirmation took about a second at most, and loading took under three.

Printing, opening offline, spreadsheets and other browsers weren't tried.

### Where README.md and the page differ

An owner could fairly want what the page does in each, so either may be the one to change.

1. **A corrected sign doesn't reach another device.** Both devices have the notes. On one, correct
   the 22:40 sighting to Suckling, and paste **Copy for another device** into the other. README.md
   says that it "takes the corrected one for another sighting". It takes it for a copy, and says
   "Added 0 sightings. Left out 5 copies." So S3 leads for calf 2 on one device, and S2 on the other.
   The preview's only hint is "It counts once, as Máret's “near”."
2. **A sighting can be corrected into what another one used to be.** Add `Máret: 22:30 45 L4
   suckling`, correct 44 to 4, and then 45 to 44. By README.md that's a copy, and is refused. It's
   saved, and both count.
3. **A change that another tab has reversed goes unnoticed.** Open the dialog for the 22:30 sighting.
   In another tab, strike it out and count it again, or correct it to 5 and back. README.md says that
   nothing is saved. The correction is saved, and does no harm.

### For the owner to decide

These follow README.md, but could hurt someone. The worst is first.

1. **Should a correction warn when it takes away a settled calf's last sighting with its mother?**
   Confirm 44 to L4, and then correct the 22:30 sighting to 4. Nothing asks or warns. Calf 44, which
   never existed, stays on Labba's list and isn't in doubt, and calf 4 has "No cow left" until 44 is
   undone. Or confirm 2 to S2, earmark it, and correct the 22:50 sighting to calf 5. S2 now weighs 0
   and S3 weighs 1, but Marks to check is empty. Only calf 2's own screen gives those weights.
2. **Should corrections travel between devices?** Both have the notes. On one, correct 44 to 4, and
   send its notes to the other. That one sighting now counts for both calves, and 44 is still
   watched. The preview says "New", with no caution. A corrected cow counts for both cows in the same
   way. README.md says to correct it there first, but the page doesn't.
3. **Should a correction answer a request for another look?** Ask for one at calf 2, and correct the
   22:40 sighting to S2 and Suckling. Calf 2 leaves the watch list as ready, with "A new sighting has
   come in", though nobody has looked again. The ticket asks for this.
4. **Should the dialog give the cautions of "Add one sighting"?** Correct 44 and L4 to 404 and Q7.
   It's saved with no word that 404 wasn't handed out, so a slip makes another calf that never was.
5. **Should a slip in a correction block that note for good?** Correct 44 to 5 by mistake, and then to
   4. A real note `22:30 5 L4 near` from Máret is now left out as a copy. The preview says so.
6. **Should the warning about two spellings of a name cover corrected notes?** Correct 44 to 4, and
   paste the same notes under "Maret". Four lines ask "Is it the same watcher?", but the misread one
   doesn't, and calf 44 comes back. It's the same for a name that was saved with an invisible mark.
7. **Should an old marking with both S4 and S04 point that out?** Each cow takes a calf without an
   exception, even for two families, as README.md says.

## 2027-01-09, a second look, where the first didn't go

**One small bug was found,** in the spreadsheet. Each example starts from the marking in TICKET.md's
cases, and was seen in Chromium, on the released site.

### The bug

**Some tags get an apostrophe in the spreadsheet.**

- **Input.** For calf 2, press **Confirm another cow…** and confirm `007`. On Lists, press
  **Spreadsheet**.
- **Right answer.** The Mother cell is `007`. README.md says "Tags get no apostrophe in the
  spreadsheet", and those are the owner's words, from the ticket "One cow whatever her zeros".
- **What it did.** The row is `"Family not entered","2","'007","","",""`. The tags `0412`, `1E5` and
  `412345678901` get one too. `12`, `007B` and `MAR12` don't.

No calf changes family. The owner was asked only about tags that look like dates, and without the
apostrophe a spreadsheet program may show 007 as 7. So the owner may prefer to change the rule.

### What was tried

- Printing 300 calves to PDF, also from a phone's width in dark mode. The pages that were looked at
  were whole and readable. The copied lists and the spreadsheet had the right doubts, exceptions and
  records.
- Opening offline, at a site's top and in a folder, after a reload and a restart, and with a failing
  or silent server. It opened, apart from the two addresses in question 7.
- Markings and backups made by three earlier versions, which all opened as they were. An old tab left
  open across an upgrade can't save over the records or the corrections.
- Double clicks on striking out, asking, confirming, undoing, earmarking and removing a cow. Going
  Back with a dialog open or typing unsaved, and waking a frozen tab.
- Fast typing and composed letters in the notes box, three time zones, odd ranges, and names and tags
  in Skolt Sámi and other letters, sent on by **Copy for another device**.
- 10,000 cows with 2,500 notes in the box, on a processor slowed four times. A key took 0.4 seconds,
  and adding the notes 0.9.
- Two tabs confirming in the same millisecond, by a script. One confirmation is lost with no warning,
  as README.md says. A person couldn't do it.

No spreadsheet program, paper or other browser was at hand.

### For the owner to decide

None of these goes against README.md, but each could hurt someone. The worst is first.

1. **Should a new marking keep the old one's notes in the box?** Leave `Inga: 23:00 1 L1 suckling` in
   the box, and start again with the same herd. The question doesn't mention it, and it's still there
   to add, though number 1 is now another calf. Nor does a backup carry the box.
2. **Should adding notes keep the last watcher's name in the box?** Add the four lines `Inga:`,
   `23:00 3 near`, `Ánte:` and `23:10 5 S5`. Only Inga's bad line stays, so what Ánte types next is
   read as hers, as the preview shows. The example's made-up `Ánte:` and `01:35 22 suckling` stay in
   the same way, even after **Start your own marking**.
3. **Should striking out travel between devices?** Both have the notes. On one, strike out the 22:30
   sighting, and send its notes to the other. That says "Left out 4 copies", and still counts it.
4. **Should Enter confirm a tag that's half typed?** In **Confirm another cow…**, type `s` and press
   Enter. The calf is settled with a new cow, S, who has no family. It can be undone.
5. **Should a family's dialog show the cows that it read?** `G1 to G12` saves G1, TO and G12, and
   `B 1-12` saves B and the cows 1 to 12. The only signs are the count and the table of cows.
6. **Should a long printed list repeat its family's name?** With 80 calves or more each, two families
   run side by side for several sheets, and only the first sheet says whose they are.
7. **Should README.md say which address to keep for the corral?** Served in a folder, `calves/` opens
   offline, but `calves` with no slash doesn't. An address that ends in `index.html` opens offline,
   but shows a failing server's error, and waited 40 seconds for a silent one where `/` waited three.
8. **Should a tab that's out of date say to reload?** After an upgrade, the old tab says that it
   couldn't save, and offers **Back up**. That backup lacks what only the new version knows. From a
   tab older than earmarking, it had none of the records.
