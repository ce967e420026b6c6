import test_tabs { BrowserTab, css, wait }
import ./helpers/butler { in_flight, open, wait_for }
import ./model
import ./guests

with test_tabs

fn ribbon(tab: BrowserTab) -> Text { tab.texts(css(".ribbon .tile")).join("") }

fn squeezed(message: Str) -> Text { message.replace(" ", "") }

// The letters of `said` that `heard` has a "?" for.
fn missed(said: Str, heard: Str) -> Text {
  var letters = ""
  for i, letter in said.bytes {
    if heard[i] == '?' { letters.push(letter) }
  }

  letters
}

// "After the Opera" has speakers of all three paces.
fn open_at_pace(pace: Int) -> BrowserTab {
  tab = open("/?dinner=8")
  for _ in 0..[0, 2, 3][pace - 1] { butler.let_pass(tab) }
  wait_for(tab, "Start the whisper")
  tab
}

test "by hand, a press on any beat blots just the letters that are drawn in the air" {
  set_time_limit(120s)
  (said, pace) = ("shut the door", each(1, 2, 3))
  tab = open_at_pace(pace)
  tab.type("Tempo", "By hand")
  for beat in 0..said.size + pace - 1 {
    heard = model.blot(said, pace, beat)
    tab.click("Start the whisper")
    tab.type("Move the letters", "{beat}")
    expect in_flight(tab) == missed(said, heard)
    tab.press("space")
    expect ribbon(tab) == squeezed(heard)
    tab.click("Go back")
  }
}

test "against the clock, a press at any moment blots just the letters that are drawn in the air" {
  set_time_limit(120s)
  tab = open_at_pace(each(1, 2, 3))
  tab.type("Tempo", "Lively")

  // These fall early and late in their beats, from the speaker's breath to the last letter.
  var seen = Set<Text>()
  for tenths in 3..=43 by 4 {
    tab.click("Start the whisper")
    wait(100ms * tenths)
    drawn = in_flight(tab)
    tab.press("space")
    expect missed("shutthedoor", ribbon(tab)) == drawn
    seen.add(drawn)
    tab.click("Go back")
  }

  expect seen.size >= 8
}

test "the bubble, the card, the next whisper and the chain all have what the slow model says" {
  set_time_limit(120s)
  tab = open("/?dinner=12")
  tab.type("Tempo", "By hand")
  company: List<guests.Guest> = [:sailor, :medium, :banker, :soprano, :explorer, :bishop]
  beats = each([12, 7, 13, 5, 4, 15], [1, 7, 12, 13, 6, 4])
  var said = "the soup is cold", pace = 1
  var links: List<Text> = ["Lady Drone said {said}"]
  for seat, guest in company {
    heard = model.blot(said, pace, beats[seat])
    passed_on = model.retell(guest, said, pace, beats[seat])
    var guesses = List<Text>()
    for w, word in phrase.parse(heard) {
      if word.has('?') { guesses.push(phrase.parse(passed_on)[w]) }
    }

    wait_for(tab, "Start the whisper")
    expect ribbon(tab) == squeezed(said)
    tab.type("Move the letters", "{beats[seat]}")
    tab.press("space")
    butler.wait_for_bubble(tab, guesses.join(" "))
    expect ribbon(tab) == squeezed(passed_on)
    expect Set.of(tab.texts(css("#current-card .chosen")))
      == Set.of(guesses.filter(word => guest.interests().has(word)))
    links.push("{guest.title} heard {heard} and said {passed_on}")
    said = passed_on
    pace = guest.pace
  }

  wait_for(tab, "How it went round")
  expect tab.texts(css(".chain li")) == links + ["Lady Drone got back {said}"]
}
