// The main screen, with the queue beside the calf that's being decided.
import router
import ../address
import ../rules/names { CalfNumber }
import ../rules/queue { Group }
import ../rules/sightings { Sighting }
import ../store
import ./calf { CalfCase }
import ./corral_map { CorralMap }
import ./correcting { CorrectionDialog }
import ./tags { CalfPlate }
import ./watch_list { WatchList }

pub view QueueScreen() {
  // It's kept here, since another tab may take away the sighting's row, or its calf.
  var being_corrected: Sighting? = none

  live head = queue.waiting(store.cases).first()?.calf else store.cases.first()?.calf
  live shown = address.calf else @head

  // The calf goes in the address, so that it stays in view when the queue's order changes.
  task keep_calf {
    run while address.calf is none and @head is not none

    if @head is some(calf) { router.replace("?calf={calf}") }
  }

  <div class="screen queue">
    if store.cases.first_where(case => case.calf == @shown) is some(case) {
      <CalfCase key={case.calf} case={case} on.correct={@being_corrected = value}/>
    } else {
      <NoCalf calf={@shown}/>
    }
    <Board shown={@shown}/>
    <aside>
      <CorralMap shown={@shown}/>
      <WatchList is_brief={true}/>
    </aside>
    if @being_corrected is some(sighting) {
      <CorrectionDialog shown={sighting} on.close={@being_corrected = none}/>
    }
  </div>
}

view Board(shown: CalfNumber?) {
  <nav class="panel board" aria-label="Queue">
    if store.cases.is_empty() {
      <p class="muted">"The calves’ numbers will line up here."</p>
    } else {
      <GoToCalf/>
    }
    for group in Group.all {
      members = store.cases.filter(case => case.standing.group == group)
      if members.is_empty() { continue }
      <section id="queue-{group.name}">
        <h2>{group.label} <small>"{members.size}"</small></h2>
        <div class="plates">
          for case in members { <CalfPlate case={case} is_current={case.calf == shown}/> }
        </div>
      </section>
    }
  </nav>
}

view GoToCalf() {
  var typed = ""

  live calf = names.read_calf(@typed)

  fn go() {
    calf_number = @calf else return
    router.push("?calf={calf_number}")
    @typed = ""
  }

  <form role="search" on.submit={go()}>
    <input
      aria-label="Go to number"
      placeholder="Go to number"
      inputmode="numeric"
      autocomplete="off"
      value={edit @typed}
    />
    <button disabled={@calf is none}>"Go"</button>
  </form>
}

view NoCalf(calf: CalfNumber?) {
  <section class="panel stack">
    if calf is some(number) {
      <h1>"There’s no calf {number}"</h1>
      <p>"That number hasn’t been handed out, and it isn’t in anyone’s notes."</p>
    } else {
      <h1>"No calves yet"</h1>
      <ol>
        <li><a href="?screen=herd">"Enter the numbers, the families and their cows."</a></li>
        <li><a href="?screen=notes">"Add the watchers’ notes."</a></li>
        <li>"Come back here to confirm each calf’s mother, or to ask for another look."</li>
      </ol>
    }
  </section>
}
