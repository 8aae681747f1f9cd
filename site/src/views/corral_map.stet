// The marking at a glance. A calf walks from the yard to its family's pen when it's confirmed.
import unicode
import ../drawing/corral { Circle, Spot }
import ../rules/lists { FamilyList }
import ../rules/names { CalfNumber }
import ../rules/phrases
import ../store
import ./tags

// A spot that's smaller than this has no room for a number.
const smallest_numbered = 6.5

const room_for_names = 14.0

pub view CorralMap(shown: CalfNumber?) {
  live all = lists.family_lists(store.current)
  live unsettled = store.cases.filter(case => case.standing != :settled).map(case => case.calf)
  live drawn = corral.lay_out(@unsettled, @all.map(list => list.rows.map(row => row.calf)))
  live half = @drawn.reach() + room_for_names
  live colors = Map.of(store.cases, case => (case.calf, tags.calf_colors(case)))
  live counts = @all.map(list => "{phrases.family_name(list.family)} {list.rows.size}").join(", ")

  <section id="corral" class="panel">
    <h2>"The corral"</h2>
    <svg
      viewBox="{-@half} {-@half} {2.0 * @half} {2.0 * @half}"
      role="img"
      aria-label="Unsettled {@unsettled.size}, {@counts}"
    >
      <circle class="fence yard" r={@drawn.yard.radius}/>
      for i, list in @all key list.family?.id { <Pen list={list} circle={@drawn.pens[i]}/> }
      for i, list in @all key list.family?.id { <PenName list={list} circle={@drawn.pens[i]}/> }
      for spot in @drawn.spots {
        <Calf spot={spot} colors={@colors[spot.calf]} is_shown={spot.calf == shown}/>
      }
    </svg>
    <p class="muted">"A calf leaves the yard for its family’s pen when you confirm its mother."</p>
  </section>
}

view Pen(list: FamilyList, circle: Circle) {
  <circle
    class="fence pen {tags.family_class(list.family)}"
    cx={circle.x}
    cy={circle.y}
    r={circle.radius - 1.5}
  />
}

view PenName(list: FamilyList, circle: Circle) {
  live name = unicode.truncate(list.family?.name.text else "Not entered", 11)

  // The name is on the side that faces away from the yard.
  live name_y = circle.y + if circle.y < 0.0 { -circle.radius - 4.0 } else { circle.radius + 4.0 }

  <text
    class="name {tags.family_class(list.family)}"
    x={circle.x}
    y={@name_y}
    font-size={circle.radius * 0.37}
  >
    {@name}
  </text>
}

view Calf(spot: Spot, colors: HtmlName, is_shown: Bool) {
  live radius = spot.circle.radius

  <g
    class="calf {colors}"
    class.shown={is_shown}
    style.translate="{spot.circle.x}px {spot.circle.y}px"
  >
    <circle r={@radius}/>
    if @radius >= smallest_numbered {
      <text font-size={@radius * if spot.calf < 100 { 1.15 } else { 0.8 }}>
        "{spot.calf}"
      </text>
    }
  </g>
}
