// The pair of buttons that approve or forbid a swap. Pressing the one that's on clears the ruling.
import icons { Icon }
import ../rules/catalog { Pair, Swap }
import ../rules/matching { Ruling }
import ../rules/product { Product }
import ../store
import ../viewing

pub table verb_for(ruling: Ruling) -> Str {
  :approved  => "Approve"
  :forbidden => "Forbid"
}

pub view RulingButtons(original: Product, stand_in: Product) {
  live current = store.catalog.ruling(original.id, stand_in.id)

  fn toggle(ruling: Ruling) {
    pair = Pair { original: original.id, stand_in: stand_in.id }
    name = viewing.full_name_of(stand_in)
    swap = Swap { ruling, note: store.catalog.swaps.get(pair)?.note else "" }
    if @current == ruling {
      with_note = if swap.note.is_empty() { "" } else { ", and its note" }
      store.change(
        "Cleared the ruling on {name}{with_note}.",
        "the clearing of the ruling on {name}",
        it => it.remove_swap(pair),
      )
    } else {
      store.change(
        "The swap to {name} is {ruling.name}.",
        "the ruling on {name}",
        it => it.save_swap(pair, swap),
      )
    }
  }

  <span class="rulings">
    for ruling in Ruling.all {
      <button
        class="icon ghost"
        data-ruling={ruling.name}
        aria-label="{verb_for(ruling)} {viewing.full_name_of(stand_in)}"
        aria-pressed={@current == ruling}
        data-tip={
          if @current == ruling { "Clear this ruling" } else { "{verb_for(ruling)} this swap" }
        }
        on.click={toggle(ruling)}
      >
        <Icon name={if ruling == :approved { icons.thumbs_up } else { icons.thumbs_down }}/>
      </button>
    }
  </span>
}
