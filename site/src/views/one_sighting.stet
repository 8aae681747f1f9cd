// A form for a watcher at the fence, who adds sightings one at a time.
import ../rules/intake
import ../rules/names
import ../rules/notes
import ../rules/phrases
import ../rules/sightings { Minute, Sighting, Sign }
import ../store
import ./sighting_fields { CowField, Mistake, SignChoice, advice }

// The same person usually adds many, so the name outlasts a look at another screen.
var watcher = ""

fn minute_now() -> Minute {
  (Clock.now().ms() / 60_000 + Window.utc_offset_minutes()).floor_mod(sightings.minutes_a_day)
}

pub view OneSighting() {
  var calf = ""
  var cow = ""
  var time = ""
  var sign = Sign.following
  var report = ""
  var warnings: List<Text> = []

  fn read_form() -> Sighting fails Mistake {
    Sighting {
      watcher: notes.read_watcher(@watcher) else fail Mistake.no_watcher,
      minute: if @time.is_blank() {
        minute_now()
      } else {
        notes.read_time(names.tidy(@time)) else fail Mistake.bad_time
      },
      calf: names.read_calf(@calf) else fail Mistake.no_calf,
      cow: store.current.spell(names.read_cow(@cow) else fail Mistake.no_cow),
      sign: @sign,
    }
  }

  fn add() {
    seen = read_form() catch mistake {
      (@report, @warnings) = ("", [advice(mistake)])
      return
    }

    @report = if store.add_sighting(seen) {
      "Added {phrases.sighting_text(seen)} at {sightings.clock_text(seen.minute)}."
    } else if not store.current.logbook.entries.has(seen.id()) {
      "That’s a copy of a sighting that has since been corrected, so nothing was added."
    } else {
      "That’s a copy of a sighting that’s already here, so nothing was added."
    }

    @warnings = intake.cautions(store.current, store.current.logbook, seen)
    (@calf, @cow, @time, @sign) = ("", "", "", :following)
    Window.focus("sighting-calf")
  }

  <form class="panel stack" on.submit={add()}>
    <h2>"Add one sighting"</h2>
    <div class="pairs">
      <label>"Watcher’s name" <input value={edit @watcher}/></label>
      <label>"Time seen" <input placeholder="Now" autocomplete="off" value={edit @time}/></label>
      <label>
        "Calf’s number"
        <input id="sighting-calf" inputmode="numeric" autocomplete="off" value={edit @calf}/>
      </label>
      <CowField label="Cow’s tag" text={@cow} on.change={@cow = value}/>
    </div>
    <SignChoice sign={edit @sign}/>
    <div class="row">
      // The second half of a double click would find the form cleared, and complain of that.
      <button on.click={if event.click_count > 1 { event.prevent_default() }}>
        "Add sighting"
      </button>
    </div>
    <div id="sighting-report" role="status">
      if not @report.is_empty() { <p>{@report}</p> }
      for i, warning in @warnings key i { <p class="warning">{warning}</p> }
    </div>
  </form>
}
