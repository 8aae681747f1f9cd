// The short list that goes back out to the watchers.
import icons { Icon }
import ../rules/handouts
import ../rules/phrases
import ../rules/queue
import ../store
import ./sharing
import ./tags { CalfPlate, PrintedFamily }

// A brief list has just the numbers, and a full one says why each is there.
pub view WatchList(is_brief: Bool = false) {
  live watched = queue.still_to_watch(store.cases)

  <section id="watch" class="panel" class.brief={is_brief}>
    <header>
      <h2>"Still to watch"</h2>
      <button
        class="ghost icon"
        aria-label="Copy the watch list"
        disabled={@watched.is_empty()}
        on.click={sharing.copy_text(handouts.watch_text(store.current.title, @watched))}
      >
        <Icon name={icons.copy_icon}/>
      </button>
    </header>
    if @watched.is_empty() { <p class="muted">"No number needs watching."</p> }
    <ul>
      for case in @watched {
        <li>
          <CalfPlate case={case}/>
          if not is_brief {
            <PrintedFamily calf={case.calf}/><span>{phrases.watch_reason(case)}</span>
          }
        </li>
      }
    </ul>
  </section>
}
