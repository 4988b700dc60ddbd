// The screens that add, change and delete a product.
import router
import widgets/dialog
import ../rules/directory { Directory }
import ../rules/entry { Entry, Field }
import ../rules/product { Product, ProductId }
import ../store
import ../viewing
import ./product_fields { BasicFields, DietFields, LocalNameFields }
import ./products { ProductList }
import ./question { Question }

pub view NewProduct() at "/products/new" in ProductList {
  <title>"New product · Next Best"</title>
  <article class="pane">
    <h1>"New product"</h1>
    <ProductForm key="new" product={none}/>
  </article>
}

pub view EditProduct(id: Int) at "/products/{id}/edit" in ProductList {
  <title>"Edit product · Next Best"</title>
  <article class="pane">
    if store.catalog.products.get(ProductId(id)) is some(product) {
      <h1>"Edit {product.name}"</h1>
      <ProductForm key={id} product={product}/>
    } else {
      <p class="empty">"This product isn't in the catalog."</p>
    }
  </article>
}

// `product` is none while one is being added.
view ProductForm(product: Product?) {
  live saved = entry_of(product?.id) else Entry {}
  var start = @saved
  var entry = @saved
  var has_tried = false
  live problems: List<Field> = if @has_tried { @entry.problems() } else { [] }
  live directory = Directory(store.catalog, except: product?.id)

  // A product that already has a twin can still have its marks or its price corrected.
  live is_renamed =
    (@entry.brand, @entry.name, @entry.size) != (@saved.brand, @saved.name, @saved.size)
  live is_duplicate = @is_renamed and @directory.find(@entry) is not none
  live leaving = router.hold_before_leaving(@entry != @start, "Leave without saving?")

  // Saving would silently put back an old dietary mark, so the person has to choose first.
  live is_stale = @saved != @start

  fn save() {
    @has_tried = true
    store.catch_up()
    if @is_stale { return Window.scroll_into_view("stale") }
    if @entry.problems().first() is some(field) { return Window.focus("field-{field.name}") }
    if @is_duplicate { return Window.focus("field-title") }

    typed = @directory.respelled(@entry.to_product() else panic("it has no problems"))
    id = save_product(typed, product?.id) else return
    router.replace("/products/{Int(id)}")
  }

  // undo_keys.stet looks for this attribute, and leaves the catalog alone while it's on the page.
  <form class="product-form" data-blocks-undo-keys on.submit={save()}>
    if @is_stale {
      <div class="alert warning" id="stale" role="alert">
        <p>"This product has changed since you began to edit it."</p>
        <button type="button" on.click={(@start, @entry) = (@saved, @saved)}>
          "Load the new version"
        </button>
        <button type="button" on.click={@start = @saved}>"Keep mine"</button>
      </div>
    }
    if @has_tried and @is_duplicate {
      <p class="alert danger" role="alert">
        "Another product already has this brand, name and size."
      </p>
    }
    <BasicFields entry={edit @entry} problems={@problems}/>
    <DietFields diet={edit @entry.diet}/>
    <LocalNameFields names={edit @entry.local_names}/>
    <footer>
      if product is some(existing) {
        <button type="button" class="ghost danger delete" on.click={await delete_product(existing)}>
          "Delete"
        </button>
      }
      <a
        class="button"
        href={if product is some(existing) { "/products/{Int(existing.id)}" } else { "/products" }}
      >
        "Cancel"
      </a>
      <button class="primary">"Save product"</button>
    </footer>
  </form>
  if @leaving.is_held {
    <Question
      title="Leave without saving?"
      accept="Discard changes"
      decline="Keep editing"
      on.answer={if value { @leaving.go_on() } else { @leaving.cancel() }}
    >
      "Your changes to this product will be lost."
    </Question>
  }
}

// This reads the store, since a view's parameter only holds what was last drawn.
fn entry_of(id: ProductId?) -> Entry? { Entry.of(try store.catalog.products.get(try id)) }

// Returns the product's id, or none if it has been deleted meanwhile.
fn save_product(typed: Product, id: ProductId?) -> ProductId? {
  if id is some(known) {
    product = Product { ..typed, id: known }
    is_saved = store.change(
      "Saved {typed.name}.",
      "the edit of {typed.name}",
      it => it.replace_product(product),
    )
    return if is_saved { known } else { none }
  }

  store.change(
    "Added {typed.name}.",
    "the new product {typed.name}",
    it => _ = it.add_product(typed),
  )
  Directory(store.catalog).find(Entry.of(typed))
}

fn delete_product(product: Product) {
  (id, seen) = (product.id, store.catalog)
  swaps = store.catalog.swaps.count((pair, _) => pair.original == id or pair.stand_in == id)
  is_sure = await dialog.confirm(
    "Delete {viewing.full_name_of(product)}?",
    detail: "Its stock and {swaps.with_noun("saved swap", "saved swaps")} go with it.",
    accept: "Delete product",
    is_destructive: true,
  )
  if not is_sure { return }
  router.replace("/products")
  store.change(
    "Deleted {product.name}.",
    "the deletion of {product.name}",
    it => it.remove_product(id),
    seen: seen,
  )
}
