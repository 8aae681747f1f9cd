// Setting up a marking: its name, the calves' numbers, the families and their cows.
import widgets/toasts
import ../rules/ranges
import ../store
import ./asking
import ./cows { CowTable }
import ./families { Families }

pub view HerdScreen() {
  live title = store.current.title
  live numbers = ranges.write_calves(store.current.handed_out)

  <div class="screen stack">
    <h1 class="sr-only">"The herd"</h1>
    <div class="columns">
      <Details key={(@title, @numbers)} saved_title={@title} saved_numbers={@numbers}/>
      <Families/>
    </div>
    <CowTable/>
  </div>
}

view Details(saved_title: Str, saved_numbers: Str) {
  var title: Text = saved_title
  var numbers: Text = saved_numbers
  var problem = ""

  live is_changed = @title != saved_title or @numbers != saved_numbers

  task keep_typing {
    run while @is_changed

    await asking.before_leaving()
  }

  fn save() {
    handed_out = ranges.read_calves(@numbers) catch unreadable {
      @problem = "“{unreadable.word}” isn’t a number from 1 to 9999, or a range such as 1-120."
      return
    }

    @title = if @title.is_blank() { store.untitled } else { Text(@title.trim()) }
    (@numbers, @problem) = (ranges.write_calves(handed_out), "")
    store.set_details(@title, handed_out)
    toasts.show(
      "Saved, with {handed_out.size.with_noun("number", "numbers")} handed out.",
      kind: :success,
    )
  }

  <form class="panel stack" on.submit={save()}>
    <h2>"This marking"</h2>
    <label>"Name of the marking" <input value={edit @title}/></label>
    <label>
      "Numbers handed out"
      <input
        aria-label="Numbers handed out"
        aria-describedby="numbers-hint"
        placeholder="1-120, 125"
        autocomplete="off"
        value={edit @numbers}
      />
      <small id="numbers-hint">"A number that nobody has seen yet goes on the watch list."</small>
    </label>
    if not @problem.is_empty() { <p class="danger" role="alert">{@problem}</p> }
    <div class="row">
      <button class.primary={@is_changed} disabled={not @is_changed}>"Save"</button>
      if @is_changed { <span class="muted">"Not saved yet"</span> }
    </div>
  </form>
}
