// Dietary marks, and what's known about each one for a product. No mark is ever inferred from
// another, so a vegan product isn't taken to be dairy-free until someone says that it is.

pub table Mark | label: Str {
  vegan        | "Vegan"
  vegetarian   | "Vegetarian"
  gluten_free  | "Gluten-free"
  dairy_free   | "Dairy-free"
  nut_free     | "Nut-free"
  halal        | "Halal"
  kosher       | "Kosher"
  organic      | "Organic"
}

// A product carries a mark that's `required` or `optional`. The two differ in whether its stand-ins
// have to carry the mark too.
pub type Status = required | optional | absent | unknown

// A mark that isn't in the map is unknown.
pub data Diet { marks: Map<Mark, Status> = Map() }

pub fn Diet.status(self, mark: Mark) -> Status { @marks.get(mark) else :unknown }

pub fn Diet.set(edit self, mark: Mark, status: Status) {
  claim @status(mark) == status
  claim every other: Mark {
    other == mark or @marks.get(other) == (old @marks).get(other)
  }

  if status == :unknown { @marks.swap_remove(mark) } else { @marks[mark] = status }
}

pub fn Diet.carries(self, mark: Mark) -> Bool {
  claim result == (@marks.get(mark) is some(:required | :optional))

  @status(mark) is :required | :optional
}

pub fn Diet.requires(self, mark: Mark) -> Bool {
  claim result == (@marks.get(mark) is some(:required))

  @status(mark) == :required
}

test "a mark that nobody has checked is unknown, and isn't carried" {
  diet = Diet { marks: Map.of([Mark.vegan], mark => (mark, Status.required)) }
  expect diet.carries(:vegan) and diet.requires(:vegan)
  expect diet.status(:dairy_free) == :unknown and not diet.carries(:dairy_free)
}
