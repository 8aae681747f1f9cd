# Whose Calf Is This

A queue for reindeer calf marking. Watchers note which cow each numbered calf follows, the page
weighs those sightings, and the herders settle each calf's family. It runs in the browser with no
server, saves as you go, and opens without a signal once it has been loaded.

It's written in Stet, whose pages are experimental. This one has only been tried in Chromium, and
hasn't been tried by herders.

    stet run --watch    # serves it at http://127.0.0.1:8080
    stet release        # writes the site to site/dist, for any static host

Keep the address that ends in a slash, such as `/` or `/calves/`, with or without a `?…` after it.
That's the one that opens offline. `/calves` with no slash doesn't. An address that ends in
`index.html` opens with no signal at all, but waits for a silent server and shows a failing one's error.

## Using it

The first visit opens a made-up night. Confirm calf 1, and see what that does to 7 and then 12.

1. **Herd.** Enter the numbers that were handed out, the families, and their cows' tags.
2. **Notes.** Add sightings one at a time, or paste them. A preview shows copies and likely slips.

       Máret:
       22:14 17 S4 suckling
       22:20 8 G2

3. **Queue.** Each calf is shown with its cows, the sightings for each, and the other calves that
   follow those cows. Confirm a mother, ask for another look, strike out a doubtful sighting, or
   **Correct** one that was misread.
4. **Lists.** Copy, print or download each family's calves, and send out the numbers still to watch.
   A settled calf that later notes contradict, or whose mother has lost her sightings, is marked
   **In doubt**, and is watched again.
   **Marks to check** has each earmarked calf that's in doubt, or has left its mark's family. It
   comes before the watch list while it has a calf.
5. **Earmarking.** At the second catch, type a calf's number to see whose mark to cut, or why not to.
   Then record it as earmarked, or as let go unmarked. The screen lists those still numbered.

Watchers can use their own phones, and send their notes with **Copy for another device**. That
carries sightings, apart from those that are struck out or made up, and never decisions or
records of earmarking. Striking out doesn't travel, and nor does removing, so a device that already
has the sighting goes on counting it until it's struck out there too. The **Marking** menu keeps a
whole marking in a file.

## What was decided where the brief is silent

- **A copy** has the same watcher, minute, calf and cow, ignoring capitals and any marks in the name
  that can't be seen. The first one's wording stands. So every note needs a time. Two watchers who
  note the same minute count twice, as do two spellings of a name. The preview warns of that, unless
  the two now differ in their calf or cow, as after a correction.
  Names that were saved with invisible marks aren't merged on loading, so a fresh copy of their notes
  counts again, after that warning.
- **A correction** changes a sighting's calf, cow or sign, and never its watcher or time. It changes no
  mother, exception, family or record. Only a press of **Save correction** makes one, and Enter in a
  field doesn't. For doubts and requests for another look, it's as if the sighting had been removed
  and added again. The row says "Corrected" from then on, even if it's corrected back. Nothing is
  saved if another tab has corrected, struck out or removed that sighting since the dialog opened,
  unless it has put it back just as it was.
- **A corrected sighting still counts once.** A note of it as it was before any correction is a copy,
  until the sighting is removed, so a watcher can send the same notes again. A correction that would
  make it a copy of another sighting as that is now, even a struck-out one, is refused, and the page
  says why. It can be corrected into what another one used to be, and then both count.
- **Copy for another device** sends a sighting as corrected, with what it was before each correction,
  as in `22:30 4 L4 suckling (was 44 L4 suckling, then 5 L4 near)`. A correction that was saved before
  the page did this has no earlier sign. A made-up sighting stays behind even once it's corrected.
- **Pasting never corrects a sighting.** A device that has it in any of those wordings, now or before
  its own corrections, doesn't add it. If its calf, cow or sign differs there, and it isn't struck out,
  the preview says "Corrected on the other device", whichever correction is the newer. That line stays
  in the box until someone deletes it, or corrects or strikes out the sighting and adds it as a copy.
  A device that lacks the sighting adds it as corrected, and its earlier wordings are copies there too.
- **Two corrected sightings can share a wording,** as when 44 became 4, and then 45 became 44. They're
  taken for two when one paste has both, so an empty marking gets both. But a device that has just an
  uncorrected 44 takes both lines for that one. It gets the second from a paste after 44 is corrected.
- **Notes under an unclear heading,** such as `2. Máret` or a name with no colon, wait until it's
  mended. They aren't given to the watcher above.
- **A cow's tag** has up to 16 letters and digits, and can't be a word that notes use, such as *near*.
- **Zeros** at the front of a number make no difference, so S4, S04 and S004 are one cow, as are 7B
  and 007B. S40 is another. A cow keeps her first spelling for as long as the herd, a sighting or a
  confirmation names her.
- **A marking that was saved with two such spellings** is the limit of that rule. It opens as it was,
  with two cows, and each answers to her own spelling and can have a calf without an exception. A
  third spelling means one of them, and one who's entered in the herd comes first. If both are
  entered, starting again with the same herd keeps both. A device that has just one of them takes two
  of that marking's notes for one sighting, if their wordings differ only in those spellings.
- **Weights.** Suckling weighs 3, following 2 and near 1. A calf is *ready to decide* when one free
  cow weighs at least 4, at least twice its other free cows together, and at least twice what any
  other unsettled calf has for her. These numbers are guesses that herders should check. They only
  order the queue and choose the watch list, and any cow can be confirmed.
- **An exception** is twins or a fostered calf. Each calf after a cow's first needs its own. It
  lapses once her earlier calves have all been undone. A fostered calf goes to the family of the cow
  that it's confirmed to.
- **Another look** keeps a calf on the watch list until a new sighting of it comes in, the request
  is withdrawn, or the calf is settled. Any sighting that comes in afterward answers the request,
  whatever its time. One that the herders had when they asked doesn't answer it by being removed and
  added again, so long as its cow's spelling in the marking is still the same.
- **A settled calf is in doubt** while another cow, free or not, weighs more for it than its mother
  does, and a sighting of it with that cow came in after the confirmation and isn't struck out. Its
  time doesn't matter, and one that's removed and added again has come in anew. For a confirmation
  that was saved before the page had this rule, every sighting counts as later.
- **It's also in doubt** while its mother weighs less for it than when she was confirmed or last kept,
  and either weighs 0 or is outweighed by another cow. Unless the first rule names a cow, the reason
  names the heaviest other one, or else says that no sighting puts it with its mother. A confirmation
  that was saved before the page had this rule goes by the first alone, until its mother is kept.
- **A calf in doubt stays settled,** with its mother and family. While it's numbered, it comes first on
  the watch list. It's marked "In doubt" on its family's list, which in the spreadsheet is under
  Remark, and its number has a question mark. After **Keep U1 as mother**, only sightings that come
  in from then on count as later, and her weight is compared with what it was then.
- **A calf can be earmarked** only while it's settled, has a family and isn't in doubt. Any known calf
  can be let go unmarked. Only **Take back** changes either record, and it asks first.
- **"Don't mark"** is a solid card with stripes, in black and white, since any color may be a family's.
- **Looking a calf up** empties the field, so that the next number isn't typed on to the last. The
  answer names its calf, and goes when typing begins again.
- **A press is out of date** if looking the calf up again would give another answer, even just
  another mother or a new name for the family. It records nothing, and the page says so.
- **A calf with either record has its number off.** It's never watched, and another look can't be
  asked for, though an earlier request is kept. While it's unsettled it's under "Number off", which
  **Next calf** skips. Its sightings weigh as before, and its mother can be confirmed, kept or undone.
  It stays known even if nothing else names it. Like any calf, it's on a family's list and in the
  spreadsheet only while it's settled.
- **An earmark is for life.** It stays with the family that it was cut for, under any new name, and
  that family can't be removed. The page asks first, and names the mark, before it undoes the calf's
  confirmation or changes its mother's family. That includes adding her in a family's dialog,
  removing her family, and giving her back to the mark's family.
- **In print,** every row of a settled calf names its family, so each sheet can be read alone.
- **Tags get no apostrophe in the spreadsheet,** though a program may take MAR12 for a date, or 007
  for 7.
- **A calf's family is its mother's,** as people entered it, and changes if hers is corrected. A
  calf whose mother has no family yet is on a list of its own. A cow can't be removed while a
  sighting or a confirmation names her.
- **Notes in the box** are kept until they're added, left out as copies or deleted, or the marking is
  replaced in any way. The question before that mentions them, and a no keeps them. They aren't in a
  backup. The Herd screen asks before it's left with typing that isn't saved. A half-filled dialog or
  single sighting isn't kept.
- **A yes** to changing, removing or replacing something does nothing if another tab has changed the
  marking since the question was asked, and hasn't changed it back. Nor does a yes to replacing it, if
  the notes in the box have changed.
- **Times have no date,** and are ordered from noon to noon. A browser holds one marking.

## The rules, and how they're checked

### Proved of a marking

These hold for every call that returns, of the functions in site/src/rules that the page calls.
Other files can change a `Marking`'s mothers, herd, sightings, requests and records only through its
methods. Its claims name the methods that may change each, so one that's added later is covered too.
The proof about an undo rests on Stet's model of Maps.

The proofs take it on trust that the page can tell when two tags are one cow, and two names one
watcher. That's only tested, so a slip there could merge two cows, or count a sighting twice.

| Rule | What's proved | Where |
|-|-|-|
| A calf has at most one confirmed mother | A second is always refused, and a confirmation or an undo changes no other calf's mother. | marking.stet |
| A cow gets a second calf only by an exception | It's refused without one, and nothing else is refused for an unsettled calf. The only exception that's recorded is the one that was given. No two calves ever share a cow unless one has an exception. | marking.stet, decisions.stet |
| One cow whatever her zeros | No change gives a cow a second spelling, or alters the one that she has. A typed tag changes only to another spelling of the same cow, and not at all if the marking has it. No spelling gets a cow a second calf without an exception, unless the marking already had two. That her spellings differ only in their zeros is only tested. | marking.stet, spelling.stet |
| Copies count once | No two sightings have the same watcher, minute, calf and cow. Adding a copy changes nothing, and nor does adding a sighting as it was before a correction. Any other note that has no earlier wordings is kept. Striking out or removing one changes no other. | marking.stet, sightings.stet |
| A corrected note from another device | Adding notes changes no sighting that's there, or its earlier wordings, and what's added has the wordings that were sent. A corrected note isn't added if a sighting has its watcher, minute, calf and cow, if an uncorrected one is in any of its earlier wordings, or if a corrected one began as it did. The other ways of sharing a wording are only tested, and so is that every other note is added. | marking.stet, sightings.stet, wordings.stet |
| A correction | The corrected sighting replaces the old one, keeps its watcher and time, and is marked as corrected. No other sighting changes, and no mother, exception, family or record. Notes that were copies still are, and no unrelated note becomes one. Whether it raises a doubt or answers a request is only tested. | marking.stet |
| A refused correction | It's refused exactly when the sighting is gone, is struck out, differs from what the dialog opened with, or would have the watcher, minute, calf and cow that another has now. If it's refused or alters nothing, the marking stays as it was. | marking.stet |
| Weights | A calf's candidates are the cows that it was seen with, once each, and each weighs 3, 2 or 1 for each such sighting. Those that are struck out don't count. | candidates.stet |
| The page never assigns ownership | Only confirming and undoing change a mother. A cow gets a family only when it's chosen for her, or she's listed as that family is saved, which never takes her from another. Removing a family passes its cows to nobody, and removing a cow changes no confirmed calf's family. | marking.stet |
| An undo restores the candidates | Confirming and then undoing brings back the whole marking, with every calf's candidates. Whatever the order of undos, a cow is ruled out exactly while she's another calf's confirmed mother. | candidates.stet |
| No calf is forgotten | Every number that was handed out, seen, confirmed, asked about or recorded is in the queue once, and no other is. Until it's settled or its number is off, it's either ready to decide or on the watch list, once. | queue.stet |
| Ready, and another look | An unsettled calf that's still numbered waits for a look that was asked for until a new sighting of it counts, or the request is withdrawn. Otherwise it's ready exactly when its weights meet the numbers above. No cow leads for two ready calves. | queue.stet, marking.stet |
| In doubt | A settled calf's row is marked exactly while either rule above has it in doubt. Unless its number is off, it's on the watch list, once, for just as long. The cow that's named is the heaviest that raises a doubt by the first rule, or else the heaviest of all, with her weight and the mother's. None is named only if no sighting of the calf counts. Once a mother is confirmed or kept, the sightings that are already in don't count as later, and new ones do. Her weight at that time is saved, and no change to the sightings alters it. Keeping changes no calf's mother, exception or family. | doubts.stet, marking.stet, queue.stet, lists.stet |
| Starting again | A new marking has no numbers, sightings, confirmations, requests or records, even if it keeps the herd. | marking.stet |
| The family lists | Each family has one list. Every confirmed calf is on just one list, once, which is that of its mother's family or the one for none. Its row has that mother, and the herders' exception for as long as she has an earlier calf. It has the calf's record too. Confirming a calf changes no other's row. | lists.stet |
| Earmarking | A look-up names a family exactly when the calf is settled, has a family, isn't in doubt and has no record. It's the family whose list the calf is on. Otherwise it gives the record, says that the number is unknown, or gives the first reason that applies: not settled, in doubt, or no family. An earmark is recorded on just the same terms, and only for the calf's present mother and family. If she weighed anything when she was confirmed or last kept, she still does. | marking.stet, earmarking.stet |
| A record lasts | Only taking back changes or removes one. Recording and taking back change nothing else in the marking, so no mother, exception, family or weight. Removing a family is refused exactly while a calf has its mark. | marking.stet |
| Every calf is counted once | It's earmarked, let go or still numbered. Those still numbered are listed once each, in order, under their family or with the rest. | earmarking.stet |
| Number off | A calf with a record is never on the watch list or the next calf, and asking for another look is refused. It's under "Number off" exactly while it's unsettled. | queue.stet, marking.stet |
| Marks to check | It has exactly the earmarked calves that are in doubt or don't belong to their mark's family, once each, by number, with the first reason that applies. Any calf on a list that isn't its mark's family's is there. | marks.stet |

### Proved of the page

The claims in app.stet cover every handler and task, and rest on Stet's experimental model of a page.

- A mother is confirmed only from a cow's Confirm footer or the dialog, and undone only from the
  calf's verdict. She's kept against later sightings only from the notice of a doubt.
- A cow is given a family only from her family menu or the family's dialog, or in making the
  example. She's removed only from the table of cows.
- A calf is recorded as earmarked, or as let go, only from the view of that one button.
- A sighting is corrected only from the dialog that has **Save correction**.
- Another marking is opened, a family or a sighting is removed, and a record is taken back, only after
  someone has answered yes to a question. Every question is asked by `is_agreed` in asking.stet.
- Replacing a marking always asks for the notes box to be emptied. Otherwise only the box's own form,
  and trying again to save it, can write to it.
- Nothing is written to the browser except by `change`, `replace_with` and `set_draft` in store.stet.
  `set_draft` writes only to the notes box's own key, so it can't touch the marking.

These say which parts of the page may do a thing. They don't say that a part waits for a press, that
it passes on just what was shown or typed, or that a yes was to the right question. Nor do they say
that each short function in store.stet calls the right method and does nothing more, or that
`is_agreed` looks at the marking again.

### Checked as it runs

A backup brings the confirmations and the families that were saved in it. Like the browser's own copy,
it's refused if it gives a calf two mothers or a cow two calves with no exception, holds a copy of a
sighting or corrections for one that isn't there, or gives a cow or an earmark to a family that isn't
listed. If the browser's own copy is refused, it can still be downloaded from the **Marking** menu.

An undo, and each change to the families, is tried on the newest marking first. It isn't saved if it
would change the mother or the family of an earmarked calf that the herders haven't agreed to. That
check is proved. Putting each such change through it, and asking the question, are only tested.

### Only tested

- The way from a press to the rules, where the page's proofs stop. Two tabs are compared with a
  plain model, buttons that are out of date are pressed, and looking around has to change nothing.
- Reading notes, tags and ranges, telling that two spellings are one name, and keeping each note with
  its watcher.
- Telling that two tags differ only in front zeros, choosing the first of several spellings, and
  finding a cow by another spelling in a preview, a field or a search.
- Which cow a doubt names in a tie, and the doubts about a confirmation that was saved earlier.
- That a sighting doesn't answer a request by being removed and added again.
- The doubts and requests that follow a correction, and that it waits for a press of its button.
- Writing and reading earlier wordings, that an empty marking gets every sighting that's sent, which
  lines say "Corrected on the other device", and which stay in the box. Two devices correct and send at
  random, and no note may count twice.
- That the question before replacing a marking mentions the notes in the box.
- Keeping made-up sightings, corrected or not, out of the notes for another device.
- The order of the queue and the watch list, and the reason that's given for a case, such as
  "Sightings conflict".
- All that's drawn, printed, copied or downloaded, including a marking of 600 calves and 2,500 sightings.
- Saving, keeping what's typed, and refusing a yes that's out of date.
- Two tabs at once. If they save within a few milliseconds of each other, the browser may lose one
  of the changes.

Opening offline, printing and speed were checked by hand. With 600 calves and 2,500 sightings, a
confirmation or an earmark took under a tenth of a second on the machine that built this. With all
9,999 numbers, a confirmation took nearly a second, and an earmark a fifth of one. At either size, a
correction takes about as long as a confirmation, and pasting or adding 2,500 corrected notes takes
half a second at most.

    stet prove --thorough
    stet test --thorough --scripts    # needs Chromium

## The code

In site/src, rules/ has the marking as plain values, and drawing/ lays out the two pictures.
store.stet saves the marking, and views/ draws it. The page tests are beside app.stet.

It uses Stet's look, icons, dialogs, toasts, menus, combobox, uploads and data tables. It leaves out:

- **extra/undo,** which steps back in order, since herders need to undo any one confirmation.
- **Tabs,** since the screens are links with addresses, so that Back works.
- **MultiSelect** for a family's cows, since they come in ranges such as S1-S200.
- **Shortcuts,** so that a stray key can't confirm a mother.
- **Data tables** for the family lists, the watch list and the marks to check, which are plain lists
  to print whole.
