// Sightings of one calf, each with its weight and buttons to correct it, strike it out or count it
// again.
import icons { Icon }
import ../rules/sightings { Sighting }
import ../store

pub view SightingList(seen: [Sighting], on.correct: Sighting) {
  <ul>
    for sighting in seen key sighting.id() {
      <SightingRow sighting={sighting} on.correct={on.correct(sighting)}/>
    }
  </ul>
}

view SightingRow(sighting: Sighting, on.correct) {
  live time = sightings.clock_text(sighting.minute)
  live described = "{sighting.watcher.text}’s sighting with {sighting.cow} at {@time}"
  live verb = if sighting.is_struck_out { "Count" } else { "Strike out" }

  <li>
    <span class="time">{@time}</span>
    <p>
      <span class="seen">"{sighting.watcher.text} saw it {sighting.sign.name} {sighting.cow}"</span>
      if store.current.answers_request(sighting) { <span class="badge primary">"New"</span> }
      if store.current.logbook.is_corrected(sighting.id()) {
        <span class="badge">"Corrected"</span>
      }
    </p>
    <span class="pips" role="img" aria-label="Weight {sighting.sign.weight}">
      for _ in 0..sighting.sign.weight { <i></i> }
    </span>
    if not sighting.is_struck_out {
      <button class="ghost small muted" aria-label="Correct {@described}" on.click={on.correct()}>
        <span class="wide-only">"Correct"</span>
        <Icon class="narrow-only" name={icons.pencil}/>
      </button>
    }
    <button
      class="ghost small muted"
      aria-label="{@verb} {@described}"
      on.click={store.set_struck_out(sighting.id(), not sighting.is_struck_out)}
    >
      <span class="wide-only">{@verb}</span>
      <Icon
        class="narrow-only"
        name={if sighting.is_struck_out { icons.undo_2 } else { icons.strikethrough }}
      />
    </button>
  </li>
}
