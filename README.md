# Whose Calf Is This

At summer calf marking, reindeer herders give each calf a temporary number and watch which cow it
follows, since the mother shows which family owns it. This page weighs the watchers' sightings, and
the herders confirm each calf's mother. It then gives each family its list of calves, and the
watchers a list of numbers still to watch.

It runs in the browser with no server, saves as you go, and opens without a signal once it has been
loaded. It has only been tried in Chromium, and hasn't been tried by herders.

The first three sections are enough to begin with. After them come [the rules](#the-rules),
[the limits](#limits), [the checks in detail](#the-checks-in-detail) and [the code](#the-code).

## Running it

The page is written in Stet, whose pages are experimental.

    stet run --watch    # serves it at http://127.0.0.1:8080
    stet release        # writes the site to site/dist, for any static host

Keep the address that ends in a slash, such as `/calves/`, since that's the one that opens offline.

## Using it

The first visit opens a made-up night to try things on. These steps go from an empty marking to a
family's list.

1. Press **Start your own marking**, and then **Start**. The Herd screen opens.
2. Type `1-2` under "Numbers handed out", and press **Save**. Press **Add a family**, type the name
   `Sara` and the cows `S1-S9`, and press **Save family**.
3. Go to **Notes**, type these lines in the box, and press **Add these notes**. Each note has a time,
   a calf, a cow and a *sign*, which is suckling, following or near. The page says "Added 3 sightings."

       Máret:
       22:10 1 S4 suckling
       22:25 1 S4 following
       22:30 2 S7 near

4. Go to **Queue**. Calf 1 says "Sightings agree", and S4 has a weight of 5. Press **Confirm S4 as
   mother**, and the page says "Sara family".
5. Go to **Lists**. Calf 2 is still to watch, with "Needs another sighting: S7". Calf 1 is on Sara's
   list, whose copy button gives this:

       Calf marking
       Sara: 1 calf
       Calf 1, mother S4

There's more on each screen:

- **Notes** also takes sightings one at a time, and its preview shows copies and likely slips. Watchers
  can use their own phones, and send their notes with **Copy for another device**.
- **Queue** lets you ask for another look, strike out a doubtful sighting, **Correct** one that was
  misread, or undo a confirmation.
- **Lists** can be printed, or downloaded as a spreadsheet. They show which settled calves have come
  into doubt, and which earmarks need checking.
- **Earmarking** is for the second catch. Type a calf's number to see whose mark to cut, or why not to,
  and record it as earmarked or as let go unmarked. The screen lists the calves still numbered.
- The **Marking** menu keeps a whole marking in a backup file, opens one, or starts again.

## What's proved, in brief

It's proved that a calf never has two confirmed mothers, that a cow gets a second calf only by an
exception, that copies count once, that only confirming and undoing change a calf's mother, and that
an undo restores the candidates. So are the weights, which calves are ready, in doubt or on each list,
and whose earmark the page tells you to cut.

Reading the notes is only tested, and so is telling that two spellings are one cow or one watcher.
So are saving, the way from a button to the rules, and all that's drawn, printed, copied or downloaded.

## The rules

### What must always hold

- **Each calf has at most one confirmed mother.**
- **A cow gets a second calf only by an exception** that the herders give.
- **Copies of one sighting count once.**
- **The page never assigns ownership.** A calf's family is that of its confirmed mother, as people
  entered it, and changes if hers is corrected.
- **Undoing a confirmation restores the candidates** that it ruled out.
- **An earmark is for life.** It stays with the family that it was cut for, under any new name, and
  that family can't be removed.

The first five are from the brief, SPEC.md. The last, and those below, were decided where it's silent.

### Cows

- **A cow's tag** has up to 16 letters and digits, and can't be a word that notes use, such as *near*.
- **Zeros** at the front of a number make no difference, so S4, S04 and S004 are one cow, as are 7B
  and 007B. S40 is another. A cow keeps her first spelling for as long as the herd, a sighting or a
  confirmation names her.
- **A cow can't be removed** while a sighting or a confirmation names her.

### Notes

- **Every note needs a time.** Times have no date, and are ordered from noon to noon.
- **Notes under an unclear heading,** such as `2. Máret` or a name with no colon, wait until it's
  mended. They aren't given to the watcher above.
- **Notes in the box** are kept until they're added, left out as copies or deleted, or the marking is
  replaced in any way. The question before that mentions them, and a no keeps them. They aren't in a
  backup.

### Copies and corrections

**A sighting counts once, in any wording that it has had, and only a person can correct it.**

A note is a copy if it has the watcher, minute, calf and cow that a sighting has now, or had before a
correction, until that sighting is removed. Capitals and invisible marks in a name are ignored, and
the sighting that's already here stands. Two watchers who note the same thing count twice, as do two
spellings of a name, and the preview warns of that.

A correction changes a sighting's calf, cow or sign. It never changes its watcher or time, or any
mother, exception, family or record. Only a press of **Save correction** makes one, and Enter in a
field doesn't. The row says "Corrected" from then on, even if it's corrected back. For doubts and
requests for another look, it's as if the sighting had been removed and added again. The page refuses,
and says why, if it would become a copy of another sighting as that is now, even a struck-out one. It
can become what another one used to be, and then both count.

**Copy for another device** sends each sighting with its earlier wordings, as in
`22:30 4 L4 suckling (was 44 L4 suckling, then 5 L4 near)`. It never sends decisions, records of
earmarking, struck-out sightings, or made-up ones, even if they're corrected. A device that lacks the
sighting adds it with all its wordings. One that has it, or had it, in any of them adds nothing. If a
corrected note's calf, cow or sign differs from the sighting there, and that isn't struck out, the
preview says "Corrected on the other device", whichever correction is the newer. That line stays in the
box until someone deletes it, or corrects or strikes out the sighting and adds the line as a copy.

### Deciding

- **Suckling weighs 3, following 2 and near 1.** A calf is *ready to decide* when one free cow weighs at
  least 4, at least twice its other free cows together, and at least twice what any other unsettled
  calf has for her. A free cow is one that isn't another calf's confirmed mother. These numbers are
  guesses that herders should check. They order the queue and choose the watch list, but any cow can
  be confirmed, and the calf is then *settled*.
- **An exception** is twins or a fostered calf. Each calf after a cow's first needs its own. It
  lapses once her earlier calves have all been undone. A fostered calf goes to the family of the cow
  that it's confirmed to.
- **Another look** keeps a calf on the watch list until a new sighting of it comes in, the request
  is withdrawn, or the calf is settled. Any sighting that comes in afterward answers the request,
  whatever its time. One that the herders had when they asked doesn't answer it by being removed and
  added again, so long as its cow's spelling in the marking is still the same.

### Doubt

**A settled calf is in doubt while it's contradicted, or its mother has lost support.** Both go by what
has changed since she was confirmed, or was last kept by a press such as **Keep U1 as mother**.

- It's *contradicted* while another cow, free or not, outweighs its mother, and a sighting of it with
  that cow has come in since and isn't struck out. The sighting's time doesn't matter, and one that's
  removed and added again has come in anew.
- Its mother has *lost support* while she weighs less for it than she did, and either weighs 0 or is
  outweighed by another cow.

The reason names the heaviest cow that contradicts it, or else the heaviest other cow, or else says
that no sighting puts it with its mother. The calf stays settled, with its mother and family. While
it's numbered, it comes first on the watch list. Its number has a question mark, and its family's list
says "In doubt", which in the spreadsheet is under Remark.

### Earmarking

- **A calf can be earmarked** only while it's settled, has a family and isn't in doubt. Any known calf
  can be let go unmarked. Only **Take back** changes either record, and it asks first.
- **Looking a calf up** empties the field, so that the next number isn't typed on to the last. The
  answer names its calf, and goes when typing begins again. "Don't mark" is a solid card with stripes,
  in black and white, since any color may be a family's.
- **A press is out of date** if looking the calf up again would give another answer, even just
  another mother or a new name for the family. It records nothing, and the page says so.
- **A calf with either record has its number off.** It's never watched, and another look can't be
  asked for, though an earlier request is kept. While it's unsettled it's under "Number off", which
  **Next calf** skips. Its sightings still count, and its mother can be confirmed, kept or undone.
  It stays known even if nothing else names it.
- **The page asks first, and names the mark,** before it undoes an earmarked calf's confirmation or
  changes its mother's family. That includes adding her in a family's dialog, removing her family, and
  giving her back to the mark's family.

### Lists

- **A calf is on a family's list,** and in the spreadsheet, only while it's settled, even if it's
  earmarked. A calf whose mother has no family yet is on a list of its own.
- **Marks to check** has each earmarked calf that's in doubt, or has left its mark's family. It comes
  before the watch list while it has a calf.
- **In print,** every row of a settled calf names its family, so each sheet can be read alone.
- **Tags get no apostrophe in the spreadsheet.**

### Saving, and other tabs

- **A browser holds one marking.** The Herd screen asks before it's left with typing that isn't saved.
  A half-filled dialog or single sighting isn't kept.
- **A yes** to changing, removing or replacing something does nothing if another tab has changed the
  marking since the question was asked, and hasn't changed it back. Nor does a yes to replacing it, if
  the notes in the box have changed.
- **A correction isn't saved** if another tab has corrected, struck out or removed that sighting since
  the dialog opened, unless it has put it back just as it was.

## Limits

A newcomer can skip this section.

### Slips that the page doesn't catch

- Enter in **Confirm another cow…** confirms a tag that's half typed, as a new cow. It can be undone.
- A family's dialog doesn't show the cows that it read. `G1 to G12` saves G1, TO and G12, and `B 1-12`
  saves B and the cows 1 to 12, so write `G1-G12` and check the table of cows.
- When a line stays in the box, its watcher's name stays with it and later names go. What's typed
  next is read as that watcher's, as the preview shows.
- A correction gets none of a new sighting's cautions, such as that its number wasn't handed out. Nor
  does it ask before it takes a mother's last sighting, though her calf is then in doubt.
- Correcting a calf or a cow can answer a request for another look, though nobody has looked again.
- A slip in a correction is an earlier wording too, so a real note that matches it is left out as a copy.
- The warning about two spellings of a name misses two notes that now differ in their calf or cow. So a
  misread note that was corrected comes back if it's pasted under another spelling.

### Devices and browsers

- Striking out doesn't travel, and nor does removing. A device that already has the sighting goes on
  counting it until it's struck out there too.
- Two corrected sightings can share a wording, as when 44 became 4, and then 45 became 44. They're
  taken for two when one paste has both, so an empty marking gets both. But a device that has just an
  uncorrected 44 takes both lines for that one. It gets the second from a paste after 44 is corrected.
- If two tabs save within a few milliseconds of each other, one change may be lost with no warning.
- Reload a tab that was open when the page was upgraded. Until then it may say that it couldn't save,
  and its backup lacks whatever only the new version knows.
- An address that ends in a slash opens offline, with or without a `?…` after it. `/calves` with no
  slash doesn't. One that ends in `index.html` opens with no signal at all, but waits for a silent
  server and shows a failing one's error.
- A spreadsheet program may take the tag MAR12 for a date, or 007 for 7. No such program has been
  tried, and nor has printing on paper.

### Speed

These are seconds from a press until the page is drawn, in Chromium on the machine that built it. Both
markings have 2,500 corrected sightings. The machine's speed varied, so each range covers several trials.

| | 600 calves, 300 settled | All 9,999 numbers, 2,000 settled |
|-|-|-|
| Confirming a mother, or correcting a sighting | 0.07 to 0.2 | 0.5 to 0.7 |
| Recording an earmark | 0.04 to 0.15 | 0.1 to 0.2 |

Pasting 2,500 notes took from 0.25 to 0.75 seconds, and adding them from 0.2 to 0.5.

A phone will be slower. In an earlier trial, with 10,000 cows, 2,500 notes in the box and the processor
slowed four times, each key that was typed in the box took 0.4 seconds.

### Markings that an older version saved

These apply to their backups too.

- **Two spellings of a cow,** such as S4 and S04, stay two cows, and the page doesn't point that out.
  Each answers to her own spelling, and can have a calf without an exception. A third spelling means
  one of them, and one who's entered in the herd comes first. If both are entered, starting again with
  the same herd keeps both. A device that has just one of them takes two of that marking's notes for
  one sighting, if their wordings differ only in those spellings.
- **Names with invisible marks** aren't merged on loading, so a fresh copy of their notes counts again,
  as under another spelling of the name.
- **An older correction** has no earlier sign to send.
- **An older confirmation** may lack its mother's weight, so that she can't lose support. If it's from
  before there were doubts, every sighting also counts as having come in since. Keeping her ends both.

## The checks in detail

    stet prove --thorough
    stet test --thorough --scripts    # needs Chromium

### Proved of a marking

These hold for every call that returns, of the functions in site/src/rules that the page calls.
Other files can change a `Marking`'s mothers, herd, sightings, requests and records only through its
methods. Its claims name the methods that may change each, so one that's added later is covered too.
The proof about an undo rests on Stet's model of Maps.

The proofs take it on trust that the page can tell when two tags are one cow, and two names one
watcher. That's only tested, so a slip there could merge two cows, or count a sighting twice.

| Rule | What's proved | Where |
|-|-|-|
| A calf has at most one confirmed mother | A second is always refused, and a confirmation or an undo changes no other calf's mother. | marking/decisions.stet |
| A cow gets a second calf only by an exception | It's refused without one, and nothing else is refused for an unsettled calf. The only exception that's recorded is the one that was given. No two calves ever share a cow unless one has an exception. | marking/decisions.stet, decisions.stet |
| One cow whatever her zeros | No change gives a cow a second spelling, or alters the one that she has. A typed tag changes only to another spelling of the same cow, and not at all if the marking has it. No spelling gets a cow a second calf without an exception, unless the marking already had two. That her spellings differ only in their zeros is only tested. | marking.stet, marking/spelling.stet, spelling.stet |
| Copies count once | No two sightings have the same watcher, minute, calf and cow. Adding a copy changes nothing, and nor does adding a sighting as it was before a correction. Any other note that has no earlier wordings is kept. Striking out or removing one changes no other. | marking/sightings.stet, sightings.stet, copies.stet |
| A corrected note from another device | Adding notes changes no sighting that's there, or its earlier wordings, and what's added has the wordings that were sent. A corrected note isn't added if a sighting has its watcher, minute, calf and cow, if an uncorrected one is in any of its earlier wordings, or if a corrected one began as it did. The other ways of sharing a wording are only tested, and so is that every other note is added. | marking/sightings.stet, copies.stet |
| A correction | The corrected sighting replaces the old one, keeps its watcher and time, and is marked as corrected. No other sighting changes, and no mother, exception, family or record. Notes that were copies still are, and no unrelated note becomes one. Whether it raises a doubt or answers a request is only tested. | marking/sightings.stet |
| A refused correction | It's refused exactly when the sighting is gone, is struck out, differs from what the dialog opened with, or would have the watcher, minute, calf and cow that another has now. If it's refused or alters nothing, the marking stays as it was. | marking/sightings.stet |
| Weights | A calf's candidates are the cows that it was seen with, once each, and each weighs 3, 2 or 1 for each such sighting. Those that are struck out don't count. | candidates.stet |
| The page never assigns ownership | Only confirming and undoing change a mother. A cow gets a family only when it's chosen for her, or she's listed as that family is saved, which never takes her from another. Removing a family passes its cows to nobody, and removing a cow changes no confirmed calf's family. | marking.stet, marking/herd.stet |
| An undo restores the candidates | Confirming and then undoing brings back the whole marking, with every calf's candidates. Whatever the order of undos, a cow is ruled out exactly while she's another calf's confirmed mother. | candidates.stet |
| No calf is forgotten | Every number that was handed out, seen, confirmed, asked about or recorded is in the queue once, and no other is. Until it's settled or its number is off, it's either ready to decide or on the watch list, once. | queue.stet |
| Ready, and another look | An unsettled calf that's still numbered waits for a look that was asked for until a new sighting of it counts, or the request is withdrawn. Otherwise it's ready exactly when its weights meet the numbers above. No cow leads for two ready calves. | queue.stet, marking/requests.stet |
| In doubt | A settled calf's row is marked exactly while it's contradicted or its mother has lost support. Unless its number is off, it's on the watch list, once, for just as long. The cow that's named is the heaviest that contradicts it, or else the heaviest of all, with her weight and the mother's. None is named only if no sighting of the calf counts. Once a mother is confirmed or kept, the sightings that are already in don't count as later, and new ones do. Her weight at that time is saved, and no change to the sightings alters it. Keeping changes no calf's mother, exception or family. | doubts.stet, marking/decisions.stet, queue.stet, lists.stet |
| Starting again | A new marking has no numbers, sightings, confirmations, requests or records, even if it keeps the herd. | marking.stet |
| The family lists | Each family has one list. Every confirmed calf is on just one list, once, which is that of its mother's family or the one for none. Its row has that mother, and the herders' exception for as long as she has an earlier calf. It has the calf's record too. Confirming a calf changes no other's row. | lists.stet |
| Earmarking | A look-up names a family exactly when the calf is settled, has a family, isn't in doubt and has no record. It's the family whose list the calf is on. Otherwise it gives the record, says that the number is unknown, or gives the first reason that applies: not settled, in doubt, or no family. An earmark is recorded on just the same terms, and only for the calf's present mother and family. If she weighed anything when she was confirmed or last kept, she still does. | marking/records.stet, earmarking.stet |
| A record lasts | Only taking back changes or removes a record. Recording and taking back change nothing else in the marking, so no mother, exception, family or weight. Removing a family is refused exactly while a calf has its mark. | marking.stet, marking/records.stet, marking/herd.stet |
| Every calf is counted once | It's earmarked, let go or still numbered. Those still numbered are listed once each, in order, under their family or with the rest. | earmarking.stet |
| Number off | A calf with a record is never on the watch list or the next calf, and asking for another look is refused. It's under "Number off" exactly while it's unsettled. | queue.stet, marking/requests.stet |
| Marks to check | It has exactly the earmarked calves that are in doubt or don't belong to their mark's family, once each, by number, with the first reason that applies. Any calf on a list that isn't its mark's family's is there. | marks.stet |

### Proved of the page

The claims in app.stet cover every handler and task, and rest on Stet's experimental model of a page.

- A mother is confirmed only from a cow's Confirm footer or the dialog, and undone only from the
  calf's verdict. She's kept against later sightings only from the notice of a doubt.
- A cow is given a family only from her family menu or the family's dialog, or in making the
  example. She's removed only from the table of cows.
- A calf is recorded as earmarked, or as let go, only from the view of that one button.
- A sighting is corrected only from the dialog that has **Save correction**.
- Another marking is opened, a family or a sighting is removed, and a record is taken back, only after
  someone has answered yes to a question. Every question is asked by `is_agreed` in asking.stet.
- Replacing a marking always asks for the notes box to be emptied. Otherwise only the box's own form,
  and trying again to save it, can write to it.
- Nothing is written to the browser except by `change`, `replace_with` and `set_draft` in store.stet.
  `set_draft` writes only to the notes box's own key, so it can't touch the marking.

These say which parts of the page may do a thing. They don't say that a part waits for a press, that
it passes on just what was shown or typed, or that a yes was to the right question. Nor do they say
that each short function in store.stet calls the right method and does nothing more, or that
`is_agreed` looks at the marking again.

### Checked as it runs

A backup brings the confirmations and the families that were saved in it. Like the browser's own copy,
it's refused if it gives a calf two mothers or a cow two calves with no exception, holds a copy of a
sighting or corrections for one that isn't there, or gives a cow or an earmark to a family that isn't
listed. If the browser's own copy is refused, it can still be downloaded from the **Marking** menu.

An undo, and each change to the families, is tried on the newest marking first. It isn't saved if it
would change the mother or the family of an earmarked calf that the herders haven't agreed to. That
check is proved. Putting each such change through it, and asking the question, are only tested.

### Only tested

- The way from a press to the rules, where the page's proofs stop. Two tabs are compared with a
  plain model, buttons that are out of date are pressed, and looking around has to change nothing.
- Reading notes, tags and ranges, telling that two spellings are one name, and keeping each note with
  its watcher.
- Telling that two tags differ only in front zeros, choosing the first of several spellings, and
  finding a cow by another spelling in a preview, a field or a search.
- Which cow a doubt names in a tie, and the doubts about a confirmation that was saved earlier.
- That a sighting doesn't answer a request by being removed and added again.
- The doubts and requests that follow a correction, and that it waits for a press of its button.
- Writing and reading earlier wordings, that an empty marking gets every sighting that's sent, which
  lines say "Corrected on the other device", and which stay in the box. Two devices correct and send at
  random, and no note may count twice.
- That the question before replacing a marking mentions the notes in the box.
- Keeping made-up sightings, corrected or not, out of the notes for another device.
- The order of the queue and the watch list, and the reason that's given for a case, such as
  "Sightings conflict".
- All that's drawn, printed, copied or downloaded, including a marking of 600 calves and 2,500 sightings.
- Saving, keeping what's typed, and refusing a yes that's out of date.
- Two tabs at once.
- The example under "Using it", step by step.

Opening offline, printing to PDF and speed were checked by hand.

## The code

It's all in site/src.

| Where | What's there |
|-|-|
| rules/marking.stet | The marking as a plain value, and the claims on every method. Each subject's methods are in rules/marking/. |
| rules/sightings.stet, copies.stet | A sighting's types and the logbook, and whether a note is already in it. |
| rules/notes.stet, intake.stet | Reading and writing notes as text, and previewing them. |
| rules/phrases.stet, handouts.stet | The words that screens and handouts share, and the lists to copy or download. |
| the rest of rules/ | The herd and the decisions, and what follows from them, such as the queue and the lists. |
| store.stet | Saving the marking in the browser. |
| views/, drawing/ | The screens, and the layout of the two pictures. |
| app.stet | The page, and the claims about it. |
| the .tests files beside app.stet | The page tests, by subject. Their shared steps are in helpers.tests, and markings from older versions are in rules/older.tests. |

The page uses Stet's look, icons, dialogs, toasts, menus, combobox, uploads and data tables. It leaves out:

- **extra/undo,** which steps back in order, since herders need to undo any one confirmation.
- **Tabs,** since the screens are links with addresses, so that Back works.
- **MultiSelect** for a family's cows, since they come in ranges such as S1-S200.
- **Shortcuts,** so that a stray key can't confirm a mother.
- **Data tables** for the family lists, the watch list and the marks to check, which are plain lists
  to print whole.
