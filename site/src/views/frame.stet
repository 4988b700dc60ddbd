// What's around every screen: the top bar, and the places for warnings, toasts and questions.
import icons { Icon }
import router
import widgets/dialog
import widgets/toasts
import widgets/tooltips
import ../history
import ../overtaken
import ../rules/catalog { DepotId }
import ../store
import ../undoing
import ../viewing
import ./saving_warnings { OvertakenWarning, StorageWarning }
import ./undo_keys

pub view Frame(children: view()) {
  <div class="shell" on.keydown={undo_keys.press(event)}>
    <header>
      <a class="brand" href="/" aria-label="Next Best">
        <img src="/icon.svg" alt=""/><span>"Next Best"</span>
      </a>
      <nav aria-label="Main">
        <NavLink href="/" icon={icons.sun}>"Today"</NavLink>
        <NavLink href="/orders" icon={icons.clipboard_list}>"Orders"</NavLink>
        <NavLink href="/products" icon={icons.shopping_basket}>"Products"</NavLink>
        <NavLink href="/gaps" icon={icons.circle_dashed}>"Gaps"</NavLink>
        <NavLink href="/swaps" icon={icons.arrow_left_right}>"Swaps"</NavLink>
        <NavLink href="/brands" icon={icons.tags}>"Brands"</NavLink>
        <NavLink href="/depots" icon={icons.warehouse}>"Depots"</NavLink>
      </nav>
      <div class="row tools">
        <DepotPicker/>
        <LanguagePicker/>
        <HistoryButtons/>
        <a class="button icon ghost" href="/settings" aria-label="Settings" data-tip="Settings">
          <Icon name={icons.settings}/>
        </a>
      </div>
    </header>
    if overtaken.is_overtaken { <OvertakenWarning/> }
    if store.is_open { children() }
    if not overtaken.is_overtaken { <StorageWarning/> }
    <toasts.ToastList/>
    <tooltips.Tooltips/>
    <dialog.ConfirmDialog/>
  </div>
}

view NavLink(href: Href, icon: icons.Drawing, children: view()) {
  live is_current = "/{router.segments().first() else ""}" == "{href}"

  <a href={href} aria-current={if @is_current { "page" }}>
    <Icon name={icon}/>children()
  </a>
}

view DepotPicker() {
  <span class="picker">
    <Icon name={icons.map_pin}/>
    <select
      aria-label="Depot"
      value={Int(viewing.depot.id)}
      on.change={viewing.choose_depot(DepotId(value))}
    >
      for depot in store.catalog.depots { <option value={Int(depot.id)}>{depot.name}</option> }
    </select>
  </span>
}

view LanguagePicker() {
  <span class="picker">
    <Icon name={icons.languages}/>
    <select
      aria-label="Language of product names"
      value={viewing.language}
      on.change={viewing.choose_language(value)}
    >
      <option value="">"English"</option>
      for language in viewing.languages { <option value={language.name}>{language.label}</option> }
    </select>
  </span>
}

view HistoryButtons() {
  <button
    class="icon ghost"
    aria-label="Undo the last change"
    data-tip="Undo"
    disabled={not history.can_undo}
    on.click={undoing.undo()}
  >
    <Icon name={icons.undo_2}/>
  </button>
  <button
    class="icon ghost wide-only"
    aria-label="Redo"
    data-tip="Redo"
    disabled={not history.can_redo}
    on.click={undoing.redo()}
  >
    <Icon name={icons.redo_2}/>
  </button>
}
