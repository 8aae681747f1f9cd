# Reviews

## 2027-01-09, after "Correct a misread sighting"

**No bug was found.** Three sentences in README.md say more than the page does, and some gaps are
left for the owner. Each example starts from the marking in TICKET.md's cases, and was seen in
Chromium.

### What was tried

- About 900 random steps through the page, 251 of them corrections, against a model written from
  README.md. The queue, weights, doubts, requests, watch list, family lists, marks to check and
  earmarking answers always agreed.
- Correcting twice, back again, and after a confirmation, a request or an earmark. Sending the same
  notes again, and passing corrected notes between two devices.
- A double click, a double tap and Enter twice on **Save correction**. On a phone the second tap can
  land on **Confirm**, and does nothing.
- Two tabs, full storage, a killed browser, a saved marking and a backup that were cut short, backups
  that break the rules, and replacing a marking and getting it back.
- Unclear headings, chat prefixes, remarks and odd separators in notes.
- 2,000 calves with 8,000 sightings, and all 9,999 numbers with 2,500. A paste, a correction or a
  confirmation took about a second at most, and loading took under three.

Printing, opening offline, spreadsheets and other browsers weren't tried.

### Where README.md and the page differ

An owner could fairly want what the page does in each, so either may be the one to change.

1. **A corrected sign doesn't reach another device.** Both devices have the notes. On one, correct
   the 22:40 sighting to Suckling, and paste **Copy for another device** into the other. README.md
   says that it "takes the corrected one for another sighting". It takes it for a copy, and says
   "Added 0 sightings. Left out 5 copies." So S3 leads for calf 2 on one device, and S2 on the other.
   The preview's only hint is "It counts once, as Máret's “near”."
2. **A sighting can be corrected into what another one used to be.** Add `Máret: 22:30 45 L4
   suckling`, correct 44 to 4, and then 45 to 44. By README.md that's a copy, and is refused. It's
   saved, and both count.
3. **A change that another tab has reversed goes unnoticed.** Open the dialog for the 22:30 sighting.
   In another tab, strike it out and count it again, or correct it to 5 and back. README.md says that
   nothing is saved. The correction is saved, and does no harm.

### For the owner to decide

These follow README.md, but could hurt someone. The worst is first.

1. **Should a correction warn when it takes away a settled calf's last sighting with its mother?**
   Confirm 44 to L4, and then correct the 22:30 sighting to 4. Nothing asks or warns. Calf 44, which
   never existed, stays on Labba's list and isn't in doubt, and calf 4 has "No cow left" until 44 is
   undone. Or confirm 2 to S2, earmark it, and correct the 22:50 sighting to calf 5. S2 now weighs 0
   and S3 weighs 1, but Marks to check is empty. Only calf 2's own screen gives those weights.
2. **Should corrections travel between devices?** Both have the notes. On one, correct 44 to 4, and
   send its notes to the other. That one sighting now counts for both calves, and 44 is still
   watched. The preview says "New", with no caution. A corrected cow counts for both cows in the same
   way. README.md says to correct it there first, but the page doesn't.
3. **Should a correction answer a request for another look?** Ask for one at calf 2, and correct the
   22:40 sighting to S2 and Suckling. Calf 2 leaves the watch list as ready, with "A new sighting has
   come in", though nobody has looked again. The ticket asks for this.
4. **Should the dialog give the cautions of "Add one sighting"?** Correct 44 and L4 to 404 and Q7.
   It's saved with no word that 404 wasn't handed out, so a slip makes another calf that never was.
5. **Should a slip in a correction block that note for good?** Correct 44 to 5 by mistake, and then to
   4. A real note `22:30 5 L4 near` from Máret is now left out as a copy. The preview says so.
6. **Should the warning about two spellings of a name cover corrected notes?** Correct 44 to 4, and
   paste the same notes under "Maret". Four lines ask "Is it the same watcher?", but the misread one
   doesn't, and calf 44 comes back. It's the same for a name that was saved with an invisible mark.
7. **Should an old marking with both S4 and S04 point that out?** Each cow takes a calf without an
   exception, even for two families, as README.md says.
