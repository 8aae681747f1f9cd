// What surrounds every screen.
import icons { Icon }
import ../address { Screen }
import ../store
import ./marking_menu { MarkingMenu }
import ./notices { Notices }

table icon_of(screen: Screen) -> icons.Drawing {
  :queue      => icons.tags
  :notes      => icons.notebook_pen
  :lists      => icons.clipboard_list
  :herd       => icons.fence
  :earmarking => icons.scissors
}

pub view Frame(children: view()) {
  // On a phone the queue is below the calf, so a newly chosen calf would be out of sight.
  task start_at_top {
    restart on address.screen, address.calf

    Window.scroll("html", 0, 0)
  }

  <div class="shell">
    <header>
      <a class="brand" href="?screen=queue">"Whose Calf Is This"</a>
      <nav aria-label="Screens">
        for screen in Screen.all {
          <a href="?screen={screen.name}" aria-current={if screen == address.screen { "page" }}>
            <Icon name={icon_of(screen)}/>{screen.label}
          </a>
        }
      </nav>
      <div class="row"><MarkingMenu/></div>
    </header>
    <main>
      <Banner/>
      <Notices/>
      children()
    </main>
  </div>
}

view Banner() {
  live settled = store.cases.count(case => case.standing == :settled)

  <div class="banner">
    <div>
      <p class="title">{store.current.title}</p>
      <p class="progress">
        <progress aria-hidden="true" value={@settled} max={max(store.cases.size, 1)}></progress>
        <span id="progress">
          "{@settled} of {store.cases.size.with_noun("calf", "calves")} settled"
        </span>
      </p>
    </div>
  </div>
}
