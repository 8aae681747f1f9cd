// Draws the threads between a calf, its cows and their other calves. Thicker ones weigh more.
import ../drawing/threads { CalfSpot, CowSpot, Thread }
import ../rules/queue { Case }
import ../store
import ./tags

const width = 440
const left = 26
const middle = 220
const right = 414

// Past this weight a thread gets no thicker, or it would cover its neighbors.
const heaviest_drawn = 10

pub view ThreadDiagram(case: Case) {
  live drawn = threads.diagram(store.current, store.cases, case)

  if not @drawn.cows.is_empty() {
    <figure>
      <svg viewBox="0 0 {width} {@drawn.height}" role="group" aria-label="Who was seen with whom">
        for thread in @drawn.threads key (thread.calf.calf, thread.cow.cow) {
          <Strand thread={thread} x={if thread.calf.calf == case.calf { left } else { right }}/>
        }
        <CalfMark spot={@drawn.calf} x={left}/>
        for spot in @drawn.cows { <CowMark spot={spot}/> }
        for spot in @drawn.others {
          <a href="?calf={spot.calf}" aria-label="Go to calf {spot.calf}">
            <CalfMark spot={spot} x={right}/>
          </a>
        }
      </svg>
      <figcaption>
        <span>"This calf"</span>
        <span>"Cows"</span>
        <span>
          if @drawn.others.is_empty() { "No other calf" } else { "Other calves" }
        </span>
      </figcaption>
    </figure>
  }
}

view Strand(thread: Thread, x: Int) {
  live bend = (x + middle) / 2
  live level = (thread.calf.y + thread.cow.y) / 2
  live color = tags.family_class(store.current.herd.family_of(thread.cow.cow))

  <g
    class="thread tie-{thread.tie.name} {@color}"
    role="img"
    aria-label="Calf {thread.calf.calf} and {thread.cow.cow}: weight {thread.weight}, {thread.tie.name.replace("_", " ")}"
  >
    <path
      d="M{x} {thread.calf.y}C{@bend} {thread.calf.y} {@bend} {thread.cow.y} {middle} {thread.cow.y}"
      stroke-width={1 + min(thread.weight, heaviest_drawn)}
    />
    <circle cx={@bend} cy={@level} r="10"/>
    <text x={@bend} y={@level}>"{thread.weight}"</text>
  </g>
}

view CalfMark(spot: CalfSpot, x: Int) {
  case = store.cases.first_where(it => it.calf == spot.calf) else return

  <g class="calf {tags.calf_colors(case)}">
    <rect x={x - 22} y={spot.y - 17} width="44" height="34" rx="8"/>
    <text x={x} y={spot.y}>"{spot.calf}"</text>
  </g>
}

view CowMark(spot: CowSpot) {
  live half = 14 + 5 * spot.cow.char_count()

  <g class="cow {tags.family_class(store.current.herd.family_of(spot.cow))}">
    <rect x={middle - @half} y={spot.y - 15} width={2 * @half} height="30" rx="15"/>
    <text x={middle} y={spot.y}>{spot.cow}</text>
  </g>
}
