// What comes out of the marking: the numbers still to watch, the marks to check, and each family's
// calves.
import icons { Icon }
import ../rules/handouts
import ../rules/lists { FamilyList }
import ../rules/marks { ToCheck }
import ../rules/phrases
import ../store
import ./sharing
import ./tags { CalfPlate, CowTag, PrintedFamily }
import ./watch_list { WatchList }

pub view ListsScreen() {
  live all = lists.family_lists(store.current)
  live checks = marks.to_check(store.current)

  <div class="screen stack">
    <header class="row">
      <h1>"Lists"</h1>
      <button class="end" on.click={Window.print()}><Icon name={icons.printer}/>"Print"</button>
      <button on.click={sharing.download(handouts.spreadsheet(@all), "calves-by-family.csv")}>
        <Icon name={icons.download}/>"Spreadsheet"
      </button>
    </header>
    <div class="lists">
      <div class="stack">
        if not @checks.is_empty() { <MarksToCheck checks={@checks}/> }
        <WatchList/>
        if @checks.is_empty() { <MarksToCheck checks={@checks}/> }
      </div>
      <div class="families">
        for list in @all key list.family?.id { <FamilyCard list={list}/> }
        if @all.is_empty() {
          <p class="panel muted">
            "Each family will have a list here, once the families are entered."
          </p>
        }
      </div>
    </div>
  </div>
}

view MarksToCheck(checks: [ToCheck]) {
  <section id="marks" class="panel">
    <header>
      <h2>"Marks to check"</h2>
      <button
        class="ghost icon"
        aria-label="Copy the marks to check"
        disabled={checks.is_empty()}
        on.click={sharing.copy_text(handouts.check_text(store.current.title, checks))}
      >
        <Icon name={icons.copy_icon}/>
      </button>
    </header>
    if checks.is_empty() { <p class="muted">"No earmark needs checking."</p> }
    <ul>
      for check in checks key check.mark.calf {
        case = store.cases.first_where(it => it.calf == check.mark.calf) else continue
        <li>
          <CalfPlate case={case}/>
          <PrintedFamily calf={case.calf}/>
          <p>{phrases.check_reason(check)}</p>
        </li>
      }
    </ul>
  </section>
}

view FamilyCard(list: FamilyList) {
  <section class="panel family {tags.family_class(list.family)}">
    <header>
      <h2>{phrases.family_name(list.family)}</h2>
      <span class="count">{list.rows.size.with_noun("calf", "calves")}</span>
      <button
        class="ghost icon"
        aria-label="Copy the list for {phrases.family_name(list.family)}"
        disabled={list.rows.is_empty()}
        on.click={sharing.copy_text(handouts.family_text(store.current.title, list))}
      >
        <Icon name={icons.copy_icon}/>
      </button>
    </header>
    if list.rows.is_empty() { <p class="muted">"No calves are confirmed yet."</p> }
    <ul>
      for row in list.rows {
        case = store.cases.first_where(it => it.calf == row.calf) else continue
        <li>
          <CalfPlate case={case}/>
          <PrintedFamily calf={row.calf}/>
          <p>
            <span>"Mother " <CowTag cow={row.cow}/></span>
            if row.exception is some(exception) { <span class="badge">{exception.label}</span> }
            if row.record is some(record) {
              <span class="badge record">{phrases.record_on_list(record, list)}</span>
            }
            if row.is_in_doubt { <strong class="badge danger">"In doubt"</strong> }
            <small class="muted">{store.current.herd.looks_of(row.cow)}</small>
          </p>
        </li>
      }
    </ul>
  </section>
}
