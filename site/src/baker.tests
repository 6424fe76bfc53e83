pub fn rows_of(cake: [Tile]) -> List<Text> {
  var rows = List<Text>()
  for tile in cake {
    if tile.column == 0 { rows.push("") }
    rows[tile.row].push_char(Char(tile.letter))
  }

  rows
}

test "every theme's words are built in" {
  for theme in Theme.all {
    expect theme.words().filter(word => not dictionary.has(word)) == []
  }
}

test "any order gives a full cake, which its theme's words cover" (order: Order) {
  recipe = bake(order)
  cake = recipe.solution.cake
  sizes = List.filled_by(order.tin.rows, row => order.tin.top_row + row)
  expect rows_of(cake).map(row => row.size) == sizes
  expect cake.all(tile => tile.letter is 'a'..='z')
  expect recipe.solution.words().all(word => order.theme().words().has(word))
  expect recipe.par() == order.tin.words
}

test "the three tins of one number have different themes" (number: CakeNumber) {
  expect Set.of(Tin.all.map(tin => Order { tin, number }.theme())).size == 3
}

test "the words on a cake are each counted once" {
  cake = tiles.from_rows(["ox", "xfy"])
  expect word_count(cake, cake, "") == ["ox", "of"].size
}
