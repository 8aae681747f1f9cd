# Whose Calf Is This

A queue for reindeer calf marking. Watchers note which cow each numbered calf follows, the page
weighs those sightings, and the herders settle each calf's family. It runs in the browser with no
server, saves as you go, and opens without a signal once it has been loaded.

It's written in Stet, whose pages are experimental. This one has only been tried in Chromium, and
hasn't been tried by herders.

    stet run --watch    # serves it at http://127.0.0.1:8080
    stet release        # writes the site to site/dist, for any static host

## Using it

The first visit opens a made-up night. Confirm calf 1, and see what that does to 7 and then 12.

1. **Herd.** Enter the numbers that were handed out, the families, and their cows' tags.
2. **Notes.** Add sightings one at a time, or paste them. A preview shows copies and likely slips.

       Máret:
       22:14 17 S4 suckling
       22:20 8 G2

3. **Queue.** Each calf is shown with its cows, the sightings for each, and the other calves that
   follow those cows. Confirm a mother, ask for another look, or strike out a doubtful sighting.
4. **Lists.** Copy, print or download each family's calves, and send out the numbers still to watch.

Watchers can use their own phones, and send their notes with **Copy for another device**. That
carries sightings and never decisions. The **Marking** menu keeps a whole marking in a file.

## What was decided where the brief is silent

- **A copy** has the same watcher, minute, calf and cow, ignoring capitals. The first one's wording
  stands. So every note needs a time. Two watchers who note the same minute count twice, as do two
  spellings of a name, and the preview warns of that.
- **Weights.** Suckling weighs 3, following 2 and near 1. A calf is *ready to decide* when one free
  cow weighs at least 4, at least twice its other free cows together, and at least twice what any
  other unsettled calf has for her. These numbers are guesses that herders should check. They only
  order the queue and choose the watch list, and any cow can be confirmed.
- **An exception** is twins or a fostered calf. Each calf after a cow's first needs its own.
- **Another look** keeps a calf on the watch list until a new sighting of it comes in, the request
  is withdrawn, or the calf is settled.
- **A calf's family is its mother's,** as people entered it, and changes if hers is corrected. A
  calf whose mother has no family yet is on a list of its own.
- **Times have no date,** and are ordered from noon to noon. A browser holds one marking.

## The rules, and how they're checked

These are proved of the code in site/src/rules, for every call that returns:

| Rule | What's proved | Where |
|-|-|-|
| A calf has at most one confirmed mother | A second is always refused, and a confirmation or an undo changes no other calf's mother. | decisions.stet |
| A cow gets a second calf only by an exception | It's refused without one, and no two calves ever share a cow unless one has an exception. Nothing else is refused, for an unsettled calf. | decisions.stet |
| Copies count once | The logbook can't hold two copies of a sighting, adding a copy changes nothing, and any other sighting is kept. A cow's weight is the sum over those that aren't struck out. | sightings.stet, candidates.stet |
| The page never assigns ownership | Adding sightings changes no decision and no cow's family. A calf is on a family's list exactly when its confirmed mother is that family's cow. | marking.stet, lists.stet |
| An undo restores the candidates | Confirming and then undoing gives every calf the candidates that it had. Whatever the order of undos, a cow is ruled out only while she's another calf's confirmed mother. | candidates.stet |

Two claims in app.stet cover every handler and task, and rest on Stet's experimental model of a
page. A mother is only ever confirmed through one function, `deciding.confirm`, and another marking
is only opened after someone has answered yes. A backup brings the confirmations that were saved in
it, and like the browser's own copy, it's checked against the first three rules whenever it's read.

These are only tested:

- That just the Confirm buttons call that function, with the calf and the cow that they show.
- Reading notes, tags and ranges, and telling that two spellings are one name.
- Picking out the sightings that add up to a weight, which is compared with a plain model.
- Which calves are in the queue, how each case is judged, and so which numbers are still to watch.
- All that's drawn, copied or downloaded, as well as saving, and two tabs at once. If two tabs save
  within a few milliseconds of each other, the browser may lose one of the changes.

Opening offline, printing and size were checked by hand. With 600 calves and 2,500 sightings, a
confirmation took about a tenth of a second on the machine that built this.

    stet prove --thorough
    stet test --thorough --scripts    # needs Chromium

## The code

In site/src, rules/ has the marking as plain values, and drawing/ lays out the two pictures.
store.stet saves the marking, and views/ draws it. The page tests are beside app.stet.

It uses Stet's look, icons, dialogs, toasts, menus, combobox, uploads and data tables. It leaves out:

- **extra/undo,** which steps back in order, since herders need to undo any one confirmation.
- **Tabs,** since the screens are links with addresses, so that Back works.
- **MultiSelect** for a family's cows, since they come in ranges such as S1-S200.
- **Shortcuts,** so that a stray key can't confirm a mother.
- **Data tables** for the family lists and the watch list, which are plain lists to print whole.
