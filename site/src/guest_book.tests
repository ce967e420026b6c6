type Small = Int where 0 <= it < 16

fn book_of(rows: [(Small, StarCount, Small)]) -> List<Entry> {
  rows.map(((name, stars, sitting)) => {
    Entry { plan: Plan { message: "{name}", guests: [], target: "" }, stars, sitting }
  })
}

test "tabs stop saving once their books are merged" (
  theirs: List<(Small, StarCount, Small)>,
  ours: List<(Small, StarCount, Small)>,
) {
  book = merged(book_of(theirs), book_of(ours))
  expect merged(book, book_of(ours)) == book and merged(book, book_of(theirs)) == book
}
