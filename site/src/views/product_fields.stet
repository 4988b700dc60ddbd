// The groups of fields in a product's form.
import icons { Icon }
import text_search
import widgets/combobox
import widgets/menus
import ../rules/diet { Diet, Mark, Status }
import ../rules/entry { Entry, Field }
import ../rules/product { Language, Packaging }
import ../store
import ../viewing

pub view BasicFields(edit entry: Entry, problems: [Field]) {
  live products = store.catalog.products.values()

  <div class="fields">
    <TextField field={:title} label="Name" text={edit @entry.name} problems={problems}/>
    <TextField
      field={:brand}
      label="Brand"
      text={edit @entry.brand}
      problems={problems}
      known={@products.map(it => it.brand)}
    />
    <TextField
      field={:kind}
      label="Kind"
      hint="Its stand-ins are sought in this kind."
      text={edit @entry.kind}
      problems={problems}
      known={@products.map(it => it.kind)}
    />
    <TextField
      field={:size}
      label="Pack size"
      hint="Such as 500 g, 1.5 L or 6 pcs."
      text={edit @entry.size}
      problems={problems}
    />
    <TextField field={:price} label="Price in euros" text={edit @entry.price} problems={problems}/>
    <TextField
      field={:weekly_orders}
      label="Orders a week"
      text={edit @entry.weekly_orders}
      problems={problems}
    />
    <label>
      "Packaging"
      <select value={edit @entry.packaging}>
        for packaging in Packaging.all {
          <option value={packaging.name}>{packaging.label}</option>
        }
      </select>
    </label>
  </div>
}

const most_offered = 30

// A field that's given `known` values offers them as the person types.
view TextField(
  field: Field,
  label: Str,
  edit text: Text,
  problems: [Field],
  hint: Str = "",
  known: [Text] = [],
) {
  live is_wrong = problems.has(field)
  live offered = Set.of(known).keys().filter(it => text_search.contains(it, @text)).sorted()

  <div class="field">
    <label for="field-{field.name}">{label}</label>
    if known.is_empty() {
      <input
        id="field-{field.name}"
        autocomplete="off"
        aria-invalid={@is_wrong}
        aria-describedby="about-{field.name}"
        value={edit @text}
      />
    } else {
      <combobox.Combobox
        id="field-{field.name}"
        aria-invalid={@is_wrong}
        aria-describedby="about-{field.name}"
        text={@text}
        options={@offered[..min(@offered.size, most_offered)]}
        no_options=""
        on.input={@text = value}
        on.pick={@text = value}
      >
        view row(option) { {option} }
      </combobox.Combobox>
    }
    <small id="about-{field.name}" class.field-error={@is_wrong}>
      if @is_wrong { {field.advice} } else { {hint} }
    </small>
  </div>
}

table status_label(status: Status) -> Str {
  :required => "Yes, required"
  :optional => "Yes, optional"
  :absent   => "No"
  :unknown  => "Unknown"
}

pub view DietFields(edit diet: Diet) {
  <section>
    <hgroup>
      <h2>"Dietary marks"</h2>
      <p>
        "Every stand-in has to carry the marks that are required. An unknown mark never qualifies."
      </p>
    </hgroup>
    for mark in Mark.all {
      <div class="mark">
        <span>{mark.label}</span>
        <div class="segmented" role="group" aria-label={mark.label}>
          for status in Status.all {
            <button
              type="button"
              data-status={status.name}
              aria-label="{mark.label}: {status_label(status)}"
              aria-pressed={@diet.status(mark) == status}
              on.click={@diet.set(mark, status)}
            >
              {status_label(status)}
            </button>
          }
        </div>
      </div>
    }
  </section>
}

// There's a field for each language that the catalog uses, and a way to add another.
pub view LocalNameFields(edit names: Map<Language, Text>) {
  var added = List<Language>()
  live shown =
    Language.all.filter(it => viewing.languages.has(it) or @added.has(it) or @names.has(it))
  live others = Language.all.filter(it => not @shown.has(it))

  fn add(language: Language) {
    @added.push(language)
    Window.focus("name-{language.name}")
  }

  <section>
    <h2>"Local names"</h2>
    <div class="fields">
      for language in @shown {
        <label>
          "{language.label} name"
          <input
            id="name-{language.name}"
            lang={language.name}
            dir="auto"
            value={@names.get(language) else ""}
            on.input={@names[language] = value}
          />
        </label>
      }
    </div>
    if not @others.is_empty() {
      <div>
        <menus.Menu>
          view label() { <Icon name={icons.plus}/>"Add a language" }
          for language in @others {
            <menus.MenuItem on.click={add(language)}>{language.label}</menus.MenuItem>
          }
        </menus.Menu>
      </div>
    }
  </section>
}
