// The limits that stand-ins are held to, and the catalog's files.
import ../rules/catalog { Settings }
import ../rules/coverage
import ../rules/matching { ceiling }
import ../rules/product { WeeklyOrders }
import ../store
import ../viewing
import ./catalog_files { CatalogFiles }
import ./frame { Frame }

pub view SettingsScreen() at "/settings" in Frame {
  <title>"Settings · Next Best"</title>
  <main class="flow">
    <h1>"Settings"</h1>
    <div class="panels">
      <div class="card">
        <LimitsForm key={store.catalog.settings} saved={store.catalog.settings}/>
      </div>
      <div class="stack"><CatalogFiles/></div>
    </div>
  </main>
}

view LimitsForm(saved: Settings) {
  var limits = saved.limits
  var popular_from: WeeklyOrders? = saved.popular_from
  live gaps_after = gap_count(Settings { ..saved, limits: @limits })

  fn save() {
    settings = Settings { limits: @limits, popular_from: @popular_from else return }
    store.change("Saved the settings.", "the change of settings", it => it.settings = settings)
  }

  <form on.submit={save()}>
    <hgroup>
      <h2>"How close a stand-in has to be"</h2>
      <p>
        "An approved swap may be of another kind, and larger or dearer up to a ceiling of {ceiling} times the order. No setting or approval lifts that ceiling, or the rules on dietary marks, whole packs in stock, or weight and volume."
      </p>
    </hgroup>
    <label>
      <span>"Up to " <strong>"{@limits.less}% less"</strong> " than was ordered"</span>
      <input type="range" aria-label="Less" min="0" max="50" value={edit @limits.less}/>
    </label>
    <label>
      <span>"Up to " <strong>"{@limits.more}% more"</strong> " than was ordered"</span>
      <input type="range" aria-label="More" min="0" max="200" step="5" value={edit @limits.more}/>
    </label>
    <label>
      <span>"Up to " <strong>"{@limits.dearer}% dearer"</strong> " in all"</span>
      <input
        type="range"
        aria-label="Dearer"
        min="0"
        max="200"
        step="5"
        value={edit @limits.dearer}
      />
    </label>
    <p class="alert effect" role="status">
      "{viewing.depot.name} has {viewing.gaps.size.with_noun("product", "products")} with no stand-in."
      if @limits != saved.limits { " With these limits it would have {@gaps_after}." }
    </p>
    <label>
      "Orders a week that make a product popular"
      <input inputmode="numeric" required value={edit @popular_from}/>
    </label>
    <footer>
      <button
        class="primary"
        disabled={@limits == saved.limits and @popular_from == saved.popular_from}
      >
        "Save settings"
      </button>
    </footer>
  </form>
}

fn gap_count(settings: Settings) -> Int {
  var trial = copy store.catalog
  trial.settings = settings
  coverage.gaps(trial, viewing.depot).size
}
