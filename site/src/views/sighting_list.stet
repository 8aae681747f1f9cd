// Sightings of one calf, each with its weight and a button to strike it out or count it again.
import icons { Icon }
import ../rules/sightings { Sighting }
import ../store

pub view SightingList(seen: [Sighting]) {
  <ul>
    for sighting in seen key sighting.id() { <SightingRow sighting={sighting}/> }
  </ul>
}

view SightingRow(sighting: Sighting) {
  live time = sightings.clock_text(sighting.minute)
  live verb = if sighting.is_struck_out { "Count" } else { "Strike out" }

  <li>
    <span class="time">{@time}</span>
    <span class="seen">"{sighting.watcher.text} saw it {sighting.sign.name} {sighting.cow}"</span>
    if store.current.answers_request(sighting) { <span class="badge primary">"New"</span> }
    <span class="pips" role="img" aria-label="Weight {sighting.sign.weight}">
      for _ in 0..sighting.sign.weight { <i></i> }
    </span>
    <button
      class="ghost small muted"
      aria-label="{@verb} {sighting.watcher.text}’s sighting with {sighting.cow} at {@time}"
      on.click={store.set_struck_out(sighting.id(), not sighting.is_struck_out)}
    >
      <span class="wide-only">{@verb}</span>
      <Icon
        class="narrow-only"
        name={if sighting.is_struck_out { icons.undo_2 } else { icons.strikethrough }}
      />
    </button>
  </li>
}
