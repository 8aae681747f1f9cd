// What surrounds every screen.
import ../store

pub view Frame(children: view()) {
  <div class="shell">
    <header>
      <a class="brand" href="?screen=queue">"Whose Calf Is This"</a>
    </header>
    <main id="top">
      <Banner/>
      children()
    </main>
  </div>
}

view Banner() {
  live settled = store.cases.count(case => case.standing == :settled)

  <div class="banner">
    <div>
      <p class="title">{store.current.title}</p>
      <p class="progress">
        <progress aria-hidden="true" value={@settled} max={max(store.cases.size, 1)}></progress>
        <span id="progress">
          "{@settled} of {store.cases.size.with_noun("calf", "calves")} settled"
        </span>
      </p>
    </div>
  </div>
}
