// "One more guest" lays the dinner just won again, with a newcomer.
import test_tabs { BrowserTab, css, open_tab, role }
import ./helpers/butler {
  cough_on, cough_over, follow_hints, let_pass, narration, open, seated, stars_in, wait_for,
}
import ./guests { Guest }

with test_tabs

fn is_announced(tab: BrowserTab) -> Bool { tab.has_text(css("body"), "uninvited") }

// Wins by the hints, presses the button, and checks what holds of every such table. Returns the
// newcomer.
fn win_and_admit(tab: BrowserTab) -> Text {
  (before, goal) = (seated(tab), tab.texts(css(".goal q")))
  follow_hints(tab)
  tab.click("One more guest")
  expect tab.is_visible("A Private Dinner") and tab.texts(css(".goal q")) == goal
  expect seated(tab).filter(guest => before.has(guest)) == before
  [newcomer] = seated(tab).filter(guest => not before.has(guest)) else panic("not one newcomer")
  expect narration(tab).starts_with("{newcomer} has turned up uninvited. Lady Drone is about to")
  newcomer
}

// The C of "take my coat" leaves on beat 8, and at any pace nothing after it is in the air yet.
fn deliver_boat(tab: BrowserTab) {
  tab.type("Tempo", "By hand")
  for title in seated(tab) {
    if title == "Captain Brine" { cough_on(tab, 8) } else { let_pass(tab) }
  }

  wait_for(tab, "Delivered!")
}

test "the new table is a private dinner, whose stars are its own" {
  tab = open("/")
  cough_over(tab, "c")
  wait_for(tab, "Delivered!")
  expect tab.texts(css(".choices button")) == ["Next dinner", "Try again", "One more guest"]
  tab.click("One more guest")
  expect tab.is_visible("A Private Dinner") and tab.is_visible("Par: 1 cough")
  expect tab.texts(css(".goal q")) == ["take my coat", "take my boat"] and seated(tab).size == 2
  [newcomer] = seated(tab).filter(guest => guest != "Captain Brine") else panic("not one newcomer")
  expect narration(tab).starts_with("{newcomer} has turned up uninvited.")
  deliver_boat(tab)
  expect stars_in(tab, ".verdict") == "3 of 3 stars"
  tab.click("Dinners")
  expect tab.count(css(".own-table")) == 1 and stars_in(tab, ".own-table") == "3 of 3 stars"
  expect tab.is_visible("3 of 36 stars")
}

test "who comes, and where they sit, varies from one press to the next" {
  set_time_limit(240s)
  tab = open("/")
  var newcomers = Set<Text>(), seats = Set<Int>()
  for _ in 0..40 {
    tab.click("Dinners")
    tab.click(css(".invitation:first-child"))
    deliver_boat(tab)
    tab.click("One more guest")
    company = seated(tab)
    expect company.size == 2 and company.count(guest => guest == "Captain Brine") == 1
    seat = if company[0] == "Captain Brine" { 1 } else { 0 }
    newcomers.add(company[seat])
    seats.add(seat)
  }

  expect newcomers.size >= 5 and seats.size == 2
}

test "help at the dinner just won isn't counted, and that dinner keeps its stars" {
  tab = open("/?dinner=2")
  _ = win_and_admit(tab)
  company = seated(tab)
  expect company.size == 3 and tab.is_visible("Par: 2 coughs")
  tab.click("Start the whisper")
  tab.click("Go back")
  expect tab.is_visible("Start the whisper") and not is_announced(tab)

  // The first letter of "cold" is alone as it leaves, and the last of "hold" as it lands.
  var pace = 1
  for title in company {
    match title {
      "Captain Brine" => cough_on(tab, 11)
      "Bishop Pew" => cough_on(tab, 13 + pace)
      else => let_pass(tab)
    }

    pace = Guest.all.first_where(guest => guest.title == title)?.pace else panic("a stranger")
  }

  wait_for(tab, "2 coughs, with no help. Par is 2.")
  expect stars_in(tab, ".verdict") == "3 of 3 stars"
  tab.click("Dinners")
  expect stars_in(tab, ".invitation:nth-child(2)") == "2 of 3 stars"
  expect tab.is_visible("2 of 36 stars")
  tab.click("Close")
  tab.back()
  expect tab.is_visible("2. Tea with the Bishop") and seated(tab) == ["Captain Brine", "Bishop Pew"]
  expect narration(tab) == "Lady Drone is about to whisper to Captain Brine, 1 letter at a time."
}

test "the copied link gives a friend the same table, where nobody is uninvited" {
  tab = open("/?dinner=5")
  _ = win_and_admit(tab)
  tab.click("Copy link")
  link = tab.copied() else panic("nothing was copied")
  friend = open_tab("/?{link.cut('?').1 else ""}", browser: "friend")
  expect seated(friend).size == 4 and seated(friend) == seated(tab)
  expect friend.texts(css("aside header .advice")) == tab.texts(css("aside header .advice"))
  expect friend.has_text(css("aside header .advice"), "Par: ")
  expect is_announced(tab) and not is_announced(friend)
}

test "guests go on coming until six are seated" {
  set_time_limit(120s)
  tab = open("/")
  for count in 2..=6 {
    _ = win_and_admit(tab)
    expect seated(tab).size == count
  }

  follow_hints(tab)
  expect tab.texts(css(".choices button")) == ["Next dinner", "Try again"]
  tab.click("Dinners")
  expect tab.count(css(".own-table")) == 5 and tab.is_visible("2 of 36 stars")
}

test "there's no button at the Grand Banquet, or after a miss" {
  set_time_limit(120s)
  tab = open("/?dinner=12")
  follow_hints(tab)
  expect tab.texts(css(".choices button")) == ["Next dinner", "Try again"]
  tab.visit("/?dinner=1")
  let_pass(tab)
  wait_for(tab, "Not quite")
  expect tab.texts(css(".choices button")) == ["Try again"]
}

test "a sixth guest at a large table gets an entry ahead of the one just won" {
  set_time_limit(120s)
  tab = open(
    "/?say=bat+bet+big+boa+hog&guests=aria,lancet,sterling,roux,atlas&target=bar+bet+big+boa+hog"
  )

  _ = win_and_admit(tab)
  company = seated(tab)
  expect company.size == 6 and tab.is_visible("Par: 1 cough")
  tab.click("Dinners")
  expect tab.texts(css(".own-table small"))
    == [company.join(", "), "Dame Aria, Doctor Lancet, Mr Sterling, Chef Roux, Miss Atlas"]
  expect stars_in(tab, ".own-table:nth-child(1)") == "0 of 3 stars"
  expect stars_in(tab, ".own-table:nth-child(2)") == "2 of 3 stars"
}

test "Back returns to the start of the dinner just won, even after a reload" {
  set_time_limit(120s)
  tab = open(each("/", "/?dinner=13", "/?dinner=1", "/?table=41", butler.pea_table))
  (title, company) = (tab.texts(css("aside h2")), seated(tab))
  _ = win_and_admit(tab)
  larger = seated(tab)
  expect tab.count(role(:alert)) == 0
  if each(false, true) { tab.reload() }
  tab.back()
  expect tab.texts(css("aside h2")) == title and seated(tab) == company
  expect narration(tab).starts_with("Lady Drone is about to whisper to {company[0]}")
  tab.forward()
  expect seated(tab) == larger and not is_announced(tab)
}

type Move = start | pass | slide | arrow | hint | reload | other_dinner

test "the news stays until a whisper starts, a hint is asked for or another dinner opens" {
  set_time_limit(120s)
  tab = open("/")
  _ = win_and_admit(tab)

  // Neither a dialog nor a new tempo is any of those, and there's no turn to go back to yet.
  tab.click("Dinners")
  tab.click("Close")
  for tempo in ["Steady", "By hand"] { tab.type("Tempo", tempo) }
  tab.press("b")
  test_tabs.wait(10s)
  expect is_announced(tab)
  match each(Move.all) {
    :start => tab.press("space")
    :pass => tab.click("Let it pass")
    :slide => tab.type("Move the letters", "3")
    :arrow => tab.press("right")
    :hint => tab.click("Hint")
    :reload => tab.reload()
    :other_dinner => {
      tab.click("Dinners")
      tab.click("Take pot luck")
    }
  }

  expect not is_announced(tab)
  tab.press("b")
  expect tab.is_visible("Start the whisper") and not is_announced(tab)
  let_pass(tab)
  wait_for(tab, "Start the whisper")
  expect not is_announced(tab)
}
