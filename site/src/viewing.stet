// The depot and the language that this person has chosen to look at. They're remembered, but they
// aren't part of the catalog.
import json { Json }
import storage
import ./rules/catalog { DepotId }
import ./rules/coverage
import ./rules/product { Language, Product }
import ./store

data Choices { depot: DepotId? = none, language: Language? = none }
Choices is Json

live saved = storage.slot("viewing", Choices {})

// The chosen depot may have been removed since.
pub live depot =
  store.catalog.depots.first_where(it => @saved.value.depot == it.id) else store.catalog.depots[0]

pub live gaps = coverage.gaps(store.catalog, @depot)

// The languages that at least one product has a name in.
pub live languages = Language.all.filter(language => {
  store.catalog.products.any((_, product) => product.local_names.has(language))
})

pub live language: Language? = @languages.first_where(it => @saved.value.language == it)

pub fn choose_depot(id: DepotId) { @saved.change(it => it.depot = id) }
pub fn choose_language(chosen: Language?) { @saved.change(it => it.language = chosen) }

pub fn name_of(product: Product) -> Text { product.name_in(@language) }
pub fn full_name_of(product: Product) -> Text { product.full_name_in(@language) }
