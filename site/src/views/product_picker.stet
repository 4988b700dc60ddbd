// A field that picks a product by typing. Only a pick counts, so half a name never stands for one.
import widgets/combobox
import ../rules/product { ProductId }
import ../store
import ../viewing
import ./labels { Caption }

const most_offered = 30

pub view ProductPicker(label: Str, edit chosen: ProductId?) {
  var typed = ""
  live product = store.catalog.products.values().first_where(it => @chosen == it.id)
  live matches = store.catalog.products.values().filter(it => it.matches(@typed))

  <label>
    {label}
    <combobox.Combobox
      aria-label={label}
      placeholder="Type a name or a brand"
      mode={:auto_highlight}
      text={@product.map(it => viewing.full_name_of(it)) else @typed}
      options={@matches[..min(@matches.size, most_offered)]}
      on.input={(@typed, @chosen) = (value, none)}
      on.pick={@chosen = value.id}
    >
      view row(option) { <Caption product={option}/> }
    </combobox.Combobox>
  </label>
}
