import test_tabs
import ./helpers/butler { cough_over, let_pass, open, wait_for }

test "the narration says what each cough did" with test_tabs {
  (letters, line) = each(
    ("c", "Captain Brine takes “?oat” for “boat”. “Aye aye!”"),
    ("k", "Captain Brine has no word that fits “ta?e”, and works out that it was “take”."),
  )

  tab = open("/")
  cough_over(tab, letters)
  wait_for(tab, line)
}

test "a cough between words, and no cough at all, are told apart" with test_tabs {
  tab = open("/")
  tab.click("Start the whisper")
  butler.wait_for_letters(tab, "e")
  butler.wait_for_letters(tab, "")
  tab.press("space")
  wait_for(tab, "Your cough falls between two words, and hides nothing.")
  tab.reload()
  let_pass(tab)
  wait_for(tab, "Captain Brine hears every letter.")
}

expect explain(Hole { said: "cold", heard: "c??d", guess: "cold" }, :doctor)
  == "Doctor Lancet's first choice for “c??d” is “cold” anyway."
