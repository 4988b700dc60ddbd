// The bar that's above every screen.
import browser
import icons { Icon }
import router
import widgets/dialog
import widgets/shortcuts
import widgets/toasts
import widgets/tooltips
import ../closing
import ../crash_copy
import ../history
import ../overtaken
import ../rules/catalog { DepotId }
import ../store
import ../undoing
import ../unread
import ../viewing
import ./catalog_files { download_backup }

type Step = back | forward

const commands = [
  shortcuts.Command { id: Step.back, label: "Undo", keys: "mod+z" },
  shortcuts.Command { id: Step.forward, label: "Redo", keys: "mod+shift+z" },
]

// In a product's form or a dialog, the keys are meant for what's being done there.
fn is_busy() -> Bool {
  document.query_selector(".product-form, dialog[open]") is not none
}

pub view Frame(children: view()) {
  var listener = shortcuts.Listener()

  <div
    class="shell"
    on.keydown={
      step = @listener.press(event, commands) else return
      if is_busy() { return }
      match step {
        :back => undoing.undo()
        :forward => undoing.redo()
      }
    }
  >
    <header>
      <a class="brand" href="/" aria-label="Next Best">
        <img src="/icon.svg" alt=""/><span>"Next Best"</span>
      </a>
      <nav aria-label="Main">
        <NavLink href="/" icon={icons.sun}>"Today"</NavLink>
        <NavLink href="/orders" icon={icons.clipboard_list}>"Orders"</NavLink>
        <NavLink href="/products" icon={icons.shopping_basket}>"Products"</NavLink>
        <NavLink href="/gaps" icon={icons.circle_dashed}>"Gaps"</NavLink>
        <NavLink href="/swaps" icon={icons.arrow_left_right}>"Swaps"</NavLink>
        <NavLink href="/brands" icon={icons.tags}>"Brands"</NavLink>
        <NavLink href="/depots" icon={icons.warehouse}>"Depots"</NavLink>
      </nav>
      <div class="row tools">
        <DepotPicker/>
        <LanguagePicker/>
        <HistoryButtons/>
        <a class="button icon ghost" href="/settings" aria-label="Settings" data-tip="Settings">
          <Icon name={icons.settings}/>
        </a>
      </div>
    </header>
    if overtaken.is_overtaken { <OvertakenWarning/> }
    if store.is_open { children() }
    if not overtaken.is_overtaken { <StorageWarning/> }
    <toasts.ToastList/>
    <tooltips.Tooltips/>
    <dialog.ConfirmDialog/>
  </div>
}

view NavLink(href: Href, icon: icons.Drawing, children: view()) {
  live is_current = "/{router.segments().first() else ""}" == "{href}"

  <a href={href} aria-current={if @is_current { "page" }}>
    <Icon name={icon}/>children()
  </a>
}

view DepotPicker() {
  <span class="picker">
    <Icon name={icons.map_pin}/>
    <select
      aria-label="Depot"
      value={Int(viewing.depot.id)}
      on.change={viewing.choose_depot(DepotId(value))}
    >
      for depot in store.catalog.depots { <option value={Int(depot.id)}>{depot.name}</option> }
    </select>
  </span>
}

view LanguagePicker() {
  <span class="picker">
    <Icon name={icons.languages}/>
    <select
      aria-label="Language of product names"
      value={viewing.language}
      on.change={viewing.choose_language(value)}
    >
      <option value="">"English"</option>
      for language in viewing.languages { <option value={language.name}>{language.label}</option> }
    </select>
  </span>
}

view HistoryButtons() {
  <button
    class="icon ghost"
    aria-label="Undo the last change"
    data-tip="Undo"
    disabled={not history.can_undo}
    on.click={undoing.undo()}
  >
    <Icon name={icons.undo_2}/>
  </button>
  <button
    class="icon ghost wide-only"
    aria-label="Redo"
    data-tip="Redo"
    disabled={not history.can_redo}
    on.click={undoing.redo()}
  >
    <Icon name={icons.redo_2}/>
  </button>
}

view StorageWarning() {
  if store.has_save_failed {
    <p class="alert danger storage" role="alert">
      <span>
        "This browser couldn't save your changes. "
        <a href="/settings">"Download a backup"</a>
        " before you close the page."
      </span>
    </p>
  } else if store.is_unreadable {
    <p class="alert danger storage" role="alert">
      <span>
        "The saved catalog couldn't be read, so this is the sample. "
        <a href="/settings">"Download it in Settings"</a>
        ", or restore a backup there."
      </span>
    </p>
  } else if crash_copy.has_failed {
    <p class="alert danger storage" role="alert">
      <span>
        "This browser couldn't keep your latest changes safe from a crash. "
        <a href="/settings">"Download a backup"</a>
        "."
      </span>
    </p>
  } else if not unread.is_dismissed {
    <p class="alert danger storage" role="alert">
      <span>
        "An earlier saved catalog couldn't be read, and has been kept. "
        <a href="/settings">"Download it in Settings"</a>
        "."
      </span>
      <button class="small" on.click={unread.dismiss()}>"Hide this warning"</button>
    </p>
  }
}

view OvertakenWarning() {
  fn drop_changes() {
    is_sure = await dialog.confirm(
      "Drop this tab's unsaved changes?",
      detail: "They'll be lost, and the page will show the saved catalog.",
      accept: "Drop changes",
      is_destructive: true,
    )
    if is_sure { closing.drop_unsaved_changes() }
  }

  <div class="alert danger storage overtaken" role="alert">
    <span>
      "Another tab has saved. What this tab shows is out of date, and can't be saved. You can keep it as a backup, but restoring it would erase the other tab's work."
    </span>
    <span class="row">
      <button class="small" on.click={download_backup()}>"Download this tab's backup"</button>
      <button class="small" on.click={await drop_changes()}>"Drop unsaved changes"</button>
    </span>
  </div>
}
