import ./model

test "the tiles are spelled with a question mark for each letter that a cough catches" {
  pace: phrase.Pace = each(1, 2, 3)
  for beat in -1..18 {
    whisper = Whisper { said: phrase.parse("do have a seat"), pace, cough: beat }
    heard = model.blot("do have a seat", pace, beat)
    expect of(whisper).map(word => spell(word)).join(" ") == heard
    expect holes(whisper, whisper.said).map(hole => hole.heard)
      == phrase.parse(heard).filter(word => word.has('?'))
  }
}
