// The bar that's above every screen.
import icons { Icon }
import router
import ../rules/catalog { DepotId }
import ../store
import ../viewing

pub view Frame(children: view()) {
  <div class="shell">
    <header>
      <a class="brand" href="/"><img src="/icon.svg" alt=""/>"Next Best"</a>
      <nav aria-label="Main">
        <NavLink section="" icon={icons.sun}>"Today"</NavLink>
        <NavLink section="products" icon={icons.shopping_basket}>"Products"</NavLink>
      </nav>
      <div class="row tools">
        <DepotPicker/>
        <LanguagePicker/>
      </div>
    </header>
    children()
  </div>
}

view NavLink(section: Str, icon: icons.Drawing, children: view()) {
  live is_current = (router.segments().first() else "") == section

  <a href="/{section}" aria-current={if @is_current { "page" }}>
    <Icon name={icon}/>children()
  </a>
}

view DepotPicker() {
  <span class="picker">
    <Icon name={icons.map_pin}/>
    <select
      aria-label="Depot"
      value={Int(viewing.depot.id)}
      on.change={viewing.choose_depot(DepotId(value))}
    >
      for depot in store.catalog.depots { <option value={Int(depot.id)}>{depot.name}</option> }
    </select>
  </span>
}

view LanguagePicker() {
  <span class="picker">
    <Icon name={icons.languages}/>
    <select
      aria-label="Language of product names"
      value={viewing.language}
      on.change={viewing.choose_language(value)}
    >
      <option value="">"English"</option>
      for language in viewing.languages { <option value={language.name}>{language.label}</option> }
    </select>
  </span>
}
