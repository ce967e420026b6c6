const styles: Str = embed "app.css"

test "the code and the styles agree on when the cards are below the game" {
  expect styles.contains("@media {cards_below} \{\n  main \{ container-name: cards-below;")
}
