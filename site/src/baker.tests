import ./helpers { fingerprint }
import ./screen { listed_in, replaced_in_first_year }

// This checks the screen, so it's kept apart from the `tiles.to_rows` that the screen reads.
pub fn rows_of(cake: [Tile]) -> List<Text> {
  var rows = List<Text>()
  for tile in cake {
    if tile.column == 0 { rows.push("") }
    rows[tile.row].push_char(Char(tile.letter))
  }

  rows
}

test "every theme's words are built in" {
  for theme in Theme.all {
    expect theme.words().filter(word => not dictionary.has(word)) == []
  }
}

test "any order gives a full cake, which its theme's words cover" (order: Order) {
  recipe = bake(order)
  cake = recipe.cake()
  sizes = List.filled_by(order.tin.rows, row => order.tin.top_row + row)
  expect rows_of(cake).map(row => row.size) == sizes
  expect cake.all(tile => tile.letter is 'a'..='z')
  expect recipe.solution.words().all(word => order.theme().words().has(word))
  expect recipe.par() == order.tin.par and listed_in(rows_of(cake)) == []
}

// `bake` tries until it has a batch, so the page would hang on a theme that seldom works.
test "most tries succeed, for every theme in every tin" {
  (tin, theme) = (each(Tin.all), each(Theme.all))
  var rng = random.new(1)
  tries = List.filled_by(50, _ => try_baking(tin, theme.words(), edit rng))
  expect tries.count(recipe => recipe is not none) >= 20
}

test "the three tins of one number have different themes" (number: CakeNumber) {
  expect Set.of(Tin.all.map(tin => Order { tin, number }.theme())).size == 3
}

test "the words on a cake are each counted once" {
  cake = tiles.from_rows(["ox", "xfy"])
  expect word_count(cake, cake, "") == ["ox", "of"].size
}

// Links and saved games name a cake by its number, so a change here breaks them.
test "a number always gives the same cakes" {
  expect Tin.all.map(tin => rows_of(bake(Order { tin, number: 1 }).cake()).join(" ")) == [
    "hwh alea geobs oonret",
    "stem memad plahli btntial orderlyy",
    "blend mitrep ermable rsableat ninserete evotovrete",
  ]
}

fn fingerprint_of_cakes(tin: Tin, numbers: [CakeNumber]) -> Text {
  fingerprint(numbers.map(number => {
    solution = bake(Order { tin, number }).solution
    expect listed_in(rows_of(solution.cake)) == []
    (rows_of(solution.cake) + solution.words()).join(" ")
  }))
}

// The same goes for these, which have the baker's words too, since par and hints go by them.
// Those that the screen replaces are pinned in screen.tests.
test "the first year's cakes and a spread of surprises stay as they are" {
  set_time_limit(120s)
  (tin, pinned) = each(
    (Tin.petite, "bd7081d93d594a8c"),
    (Tin.classic, "3783a3185293ab98"),
    (Tin.grand, "75e0d0090dc3f422"),
  )
  days = List
    .filled_by(365, i => CakeNumber(i + 1))
    .filter(number => not replaced_in_first_year.has(Order { tin, number }))

  surprises = List.filled_by(30, i => CakeNumber(999_999 - 31_013 * i))
  expect fingerprint_of_cakes(tin, days + surprises) == pinned
}

// One changed word may alter only a few cakes, which the test above could miss.
test "the themes that cakes are baked from stay as they are" {
  expect fingerprint(Theme.all.map(theme => theme.words().join(" "))) == "429b1bb4d98d1470"
}
