// The second catch: whose mark to cut on the calf in hand, and which calves are left.
import ../rules/earmarking { Answer, Record }
import ../rules/herd { Family }
import ../rules/names { CalfNumber }
import ../rules/phrases
import ../store
import ./asking
import ./tags { CalfPlate, CowTag }

pub view EarmarkingScreen() {
  live count = earmarking.count(store.current)

  <div class="screen stack earmarking">
    <h1 class="sr-only">"Earmarking"</h1>
    <LookUp/>
    <section id="numbered" class="panel stack">
      <h2 id="count">
        "{@count.earmarked} earmarked, {@count.let_go} let go, {@count.numbered} still numbered"
      </h2>
      if @count.numbered == 0 { <p class="muted">"No calf has a number on."</p> }
      for family in store.current.herd.all_families() { <StillNumbered family={family}/> }
      <StillNumbered family={none}/>
    </section>
  </div>
}

view StillNumbered(family: Family?) {
  live calves = Set.of(earmarking.still_numbered(store.current, family?.id))

  if not @calves.is_empty() {
    <section>
      <h3>{family?.name.text else "No family yet"}</h3>
      <div class="plates">
        for case in store.cases if @calves.has(case.calf) { <CalfPlate case={case}/> }
      </div>
    </section>
  }
}

view LookUp() {
  var typed = ""
  var asked = ""
  var report = ""
  var is_refused = false

  // The field is emptied at once, or the next calf's number would be typed on to this one's.
  fn look_up() {
    if @typed.is_blank() { return }
    (@asked, @typed) = (names.tidy(@typed), "")
    Window.focus("calf-in-hand")

    // On a phone, this brings the answer out from under the keyboard.
    Window.scroll_to("look-up")
  }

  // An answer mustn't stay in sight beside another calf's number.
  fn type_in(text: Str) {
    (@typed, @asked, @report, @is_refused) = (text, "", "", false)
  }

  fn finish(done: Str) {
    (@asked, @report, @is_refused) = ("", done, false)
    Window.focus("calf-in-hand")
  }

  <section id="look-up" class="panel stack">
    <form on.submit={look_up()}>
      <label>
        "Number on the collar"
        <input
          id="calf-in-hand"
          inputmode="numeric"
          enterkeyhint="search"
          autocomplete="off"
          autofocus
          value={@typed}
          on.input={type_in(value)}
        />
      </label>
      <button>"Look up"</button>
    </form>
    <div id="outcome" class="stack" role="status">
      if not @report.is_empty() { <p id="report" class="alert success">{@report}</p> }
      if @is_refused {
        <p id="refusal" class="alert warning">
          "That was out of date, so nothing was recorded. This is how it stands now."
        </p>
      }
      if names.read_calf(@asked) is some(calf) {
        answer = earmarking.look_up(store.current, calf)

        // A new key makes new buttons, so the second half of a double press can't take a new
        // answer.
        <AnswerCard
          key={(calf, answer)}
          calf={calf}
          answer={answer}
          on.done={finish(value)}
          on.refused={@is_refused = true}
        />
      } else if not @asked.is_empty() {
        <Unknown typed={@asked}/>
      }
    </div>
  </section>
}

view AnswerCard(calf: CalfNumber, answer: Answer, on.done: Text, on.refused) {
  match answer {
    :mark(family, mother) => {
      <div id="answer" class={tags.family_class(family)}>
        <p>"Calf {calf}"</p>
        <h2>{family.name.text}</h2>
        <p>"Mother " <CowTag cow={mother}/></p>
      </div>
      <EarmarkButton
        calf={calf}
        family={family}
        mother={mother}
        on.done={on.done(value)}
        on.refused={on.refused()}
      />
    }
    :dont_mark(reason) => <div id="answer" class="stop">
      <p><a href="?calf={calf}">"Calf {calf}"</a></p>
      <h2>"Don't mark"</h2>
      <p>{reason.label}</p>
    </div>
    :recorded(record) => {
      <div id="answer" class="family-none">
        <p>"Calf {calf}"</p>
        <h2>{phrases.record_text(record)}</h2>
      </div>
      <button on.click={take_back(calf, record)}>"Take back"</button>
    }
    :unknown => <Unknown typed="{calf}"/>
  }
  if answer is :mark(_, _) | :dont_mark(_) {
    <LetGoButton calf={calf} shown={answer} on.done={on.done(value)} on.refused={on.refused()}/>
  }
}

action take_back(calf: CalfNumber, record: Record) {
  skip if running

  detail = "It says “{phrases.record_text(record)}”. Without it, the calf counts as still numbered."
  if not await asking.is_agreed("Take back the record of calf {calf}?", detail, "Take back") {
    return
  }

  store.take_back(calf, record) catch _ { asking.warn_of_other_tab() }
  Window.focus("calf-in-hand")
}

view Unknown(typed: Str) {
  <div id="answer" class="family-none">
    <h2>"Unknown number"</h2>
    <p>"This marking has no calf {typed}."</p>
  </div>
}

view EarmarkButton(
  calf: CalfNumber,
  family: Family,
  mother: names.CowTag,
  on.done: Text,
  on.refused,
) {
  fn record() {
    store.earmark(calf, family, mother) catch _ { return on.refused() }
    on.done("Calf {calf} was earmarked for {family.name.text}.")
  }

  <button class="primary" on.click={record()}>"Earmarked for {family.name.text}"</button>
}

view LetGoButton(calf: CalfNumber, shown: Answer, on.done: Text, on.refused) {
  fn record() {
    store.let_go(calf, shown) catch _ { return on.refused() }
    on.done("Calf {calf} was let go unmarked.")
  }

  <button on.click={record()}>"Let go unmarked"</button>
}
