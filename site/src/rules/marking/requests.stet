// The herders' requests for another look at a calf.
part of marking

pub data NumberIsOff {}

pub fn Marking.ask_for_look(edit self, calf: CalfNumber) {
  claim fails == (old @records).has(calf)
  claim if fails { identical(self, old self) }

  // The sightings that the herders already have are no answer.
  claim if succeeds { @awaits_look(calf) }
  claim if succeeds {
    every id: SightingId {
      @requests[calf].known.has(id) == (id.calf == calf and @logbook.entries.has(id))
    }
  }

  claim every other: CalfNumber {
    other == calf or @requests.get(other) == (old @requests).get(other)
  }

  claim identical(self, Marking { ..old self, requests: @requests })

  if @records.has(calf) { fail NumberIsOff {} }
  @requests[calf] = Request { known: @logbook.of_calf(calf).map(sighting => sighting.id()) }
}

pub fn Marking.withdraw_request(edit self, calf: CalfNumber) {
  claim not @requests.has(calf)
  claim every other: CalfNumber {
    other == calf or @requests.get(other) == (old @requests).get(other)
  }

  claim identical(self, Marking { ..old self, requests: @requests })

  _ = @requests.swap_remove(calf)
}

// Whether a sighting counts, and came in after the herders asked for another look at its calf.
pub fn Marking.answers_request(self, sighting: Sighting) -> Bool {
  request = @requests.get(sighting.calf) else return false
  not sighting.is_struck_out and not request.known.has(sighting.id())
}

pub fn Marking.awaits_look(self, calf: CalfNumber) -> Bool {
  claim result
    == (@requests.has(calf) and every id, sighting in @logbook.entries {
      sighting.calf != calf or sighting.is_struck_out or @requests[calf].known.has(id)
    })

  @requests.has(calf) and not @logbook.of_calf(calf).any(sighting => @answers_request(sighting))
}
