// Drawings of packs. The shape is the product's packaging, and the color stands for its brand.
import icons { Icon }
import text_search
import ../rules/product { Packaging, Product }

// Each shape stands on the floor of a box that's 48 wide and 64 high. `trim` is its lid or its
// fold, and `label_y` is the middle of its label.
data Shape { body: Str, trim: Str, label_y: Int }

table shape_of(packaging: Packaging) -> Shape {
  :bag    => Shape { body: "M9 12h30l5 12v36q0 3-3 3H7q-3 0-3-3V24z", trim: "M8 5h32v8H8z", label_y: 41 }
  :box    => Shape { body: "M5 12h38v49q0 2-2 2H7q-2 0-2-2z", trim: "M4 9h40v9H4z", label_y: 40 }
  :carton => Shape { body: "M14 6h20l6 13v42q0 2-2 2H10q-2 0-2-2V19z", trim: "M14 1h20v5l6 13H8l6-13z", label_y: 41 }
  :bottle => Shape { body: "M19 6h10v8q10 5 10 15v30q0 4-4 4H13q-4 0-4-4V29q0-10 10-15z", trim: "M18 1h12v7H18z", label_y: 43 }
  :jar    => Shape { body: "M11 22h26q6 3 6 9v26q0 6-6 6H11q-6 0-6-6V31q0-6 6-9z", trim: "M9 15h30v8H9z", label_y: 43 }
  :can    => Shape { body: "M7 20h34v38c0 7-34 7-34 0z", trim: "M6 20c0-7 36-7 36 0s-36 7-36 0z", label_y: 44 }
  :tub    => Shape { body: "M4 28h40l-4 32q-.5 3-3 3H11q-2.5 0-3-3z", trim: "M2 23h44v7H2z", label_y: 46 }
}

// A label shows the first of these that the product's kind mentions. It's only decoration.
const emblems: [(Str, icons.Drawing)] = [
  ("flour", icons.wheat),
  ("milk", icons.milk),
  ("drink", icons.cup_soda),
  ("yog", icons.dessert),
  ("egg", icons.egg),
  ("spaghetti", icons.utensils),
  ("pasta", icons.utensils),
  ("tomato", icons.apple),
  ("passata", icons.apple),
  ("oil", icons.droplet),
  ("stock", icons.soup),
  ("spread", icons.sandwich),
  ("coffee", icons.coffee),
  ("bean", icons.bean),
  ("fish", icons.fish),
]

fn emblem_of(kind: Str) -> icons.Drawing {
  emblems.first_where(((word, _)) => text_search.contains(kind, word))?.1 else icons.shopping_basket
}

pub fn hue_of(brand: Str) -> Int {
  var hue = 0
  for byte in brand.bytes { hue = (hue * 31 + Int(byte)) % 360 }
  hue
}

// `scale` is the drawing's size, in percent of the usual one.
pub view Pack(product: Product, scale: Int = 100) {
  live shape = shape_of(product.packaging)

  <svg
    class="pack"
    viewBox="0 0 48 64"
    aria-hidden="true"
    style.--hue={hue_of(product.brand)}
    style.--scale={scale}
  >
    <path class="body" d={@shape.body}/>
    <path class="trim" d={@shape.trim}/>
    <circle class="label" cx="24" cy={@shape.label_y} r="12"/>
    <g transform="translate(16 {@shape.label_y - 8}) scale(0.667)">
      <Icon name={emblem_of(product.kind)}/>
    </g>
  </svg>
}

const most_drawn = 4

// A row of packs, each sized by how much it holds beside a pack of `beside`.
pub view Packs(product: Product, count: Int, beside: Product) {
  live ratio = F64(product.size.amount) / F64(beside.size.amount)
  live scale = (100.0 * @ratio.cbrt()).to_int_clamped(50, 125)

  <span class="packs" aria-hidden="true">
    for at in 0..min(count, most_drawn) key at { <Pack product={product} scale={@scale}/> }
    if count > most_drawn { <small>"+{count - most_drawn}"</small> }
  </span>
}
