// The twelve dinners of the season, from the easiest to the hardest.
import ./dinner { Dinner }
import ./guests { Guest }
import ./party { Party }
import ./phrase { parse }

// The `advice` is shown before the first whisper, and the `aftermath` once the target's delivered.
pub data Invitation {
  title: Text,
  opening: Text,
  target: Text,
  guests: List<Guest>,
  advice: Text,
  aftermath: Text,
}

pub fn Invitation.dinner(self) -> Dinner {
  party = Party { opening: parse(@opening), guests: @guests }
  Dinner.aiming_at(party, parse(@target)) else panic("no coughs reach this invitation's target")
}

pub const invitations: List<Invitation> = [
  Invitation {
    title: "A Quiet Supper",
    opening: "take my coat",
    target: "take my boat",
    guests: [:sailor],
    advice: "You're the butler. Cough while the C of “coat” is in the air, and the Captain will fill the hole with a word of his own.",
    aftermath: "It's hanging in the cloakroom, and dripping.",
  },
  Invitation {
    title: "Tea with the Bishop",
    opening: "the tea is cold",
    target: "the tea is holy",
    guests: [:sailor, :bishop],
    advice: "Some words take two hops. Find one on the Captain's card that the Bishop can finish off.",
    aftermath: "Pilgrims are queuing at the pantry door.",
  },
  Invitation {
    title: "A Small Scandal",
    opening: "the wine is fine",
    target: "the wife is mine",
    guests: [:judge, :farmer, :colonel],
    advice: "Not every guest is any help. A good butler knows when to let it pass.",
    aftermath: "Nobody asks whose. The Colonel sends for his pistols anyway.",
  },
  Invitation {
    title: "The Shooting Lunch",
    opening: "the car is in the lane",
    target: "the cow is in the lake",
    guests: [:explorer, :farmer],
    advice: "Miss Atlas whispers two letters at a time, so while the Farmer is listening, one cough can blot out both.",
    aftermath: "The entire party wades in. The cow watches from the bank.",
  },
  Invitation {
    title: "Harvest Home",
    opening: "do have a seat",
    target: "do have a goat",
    guests: [:chef, :colonel, :farmer],
    advice: "How big a hole you can make depends on who's whispering, and not on who's listening.",
    aftermath: "Everyone is much too polite to refuse.",
  },
  Invitation {
    title: "A Late Breakfast",
    opening: "the toast is cold",
    target: "the beast is bald",
    guests: [:colonel, :doctor, :medium],
    advice: "Work backward. Who has the target's words on their card, and what would they need to hear?",
    aftermath: "A very large wig is ordered from town.",
  },
  Invitation {
    title: "The Assize Dinner",
    opening: "pass the salt",
    target: "jail the mole",
    guests: [:banker, :doctor, :farmer, :judge],
    advice: "If several words fit a hole, the one that comes first on the card always wins.",
    aftermath: "The mole gets six months, and is out by Tuesday.",
  },
  Invitation {
    title: "After the Opera",
    opening: "shut the door",
    target: "sell the moon",
    guests: [:sailor, :medium, :soprano, :banker],
    advice: "Dame Aria has three letters in the air at once. Cough over those, and little of the word is left.",
    aftermath: "Mr Sterling advises waiting until it's full.",
  },
  Invitation {
    title: "The Eve of the Derby",
    opening: "the house is damp",
    target: "the horse is fake",
    guests: [:farmer, :explorer, :chef, :bishop, :judge],
    advice: "The message doesn't have to make sense on the way.",
    aftermath: "Both halves of it are asked to leave.",
  },
  Invitation {
    title: "The Hunt Ball",
    opening: "ring the bell",
    target: "kiss the bear",
    guests: [:colonel, :banker, :soprano, :explorer],
    advice: "A big hole fits many words, and the favorite may not be the one that you want.",
    aftermath: "They're to be married in the spring.",
  },
  Invitation {
    title: "The Heat Wave",
    opening: "the room is warm",
    target: "the cook is wild",
    guests: [:doctor, :banker, :bishop, :chef, :explorer],
    advice: "Five guests, and not a cough to spare.",
    aftermath: "She's last seen at the edge of the woods, with a ladle.",
  },
  Invitation {
    title: "The Grand Banquet",
    opening: "the soup is cold",
    target: "the toad is holy",
    guests: [:sailor, :medium, :banker, :soprano, :explorer, :bishop],
    advice: "The whole county is here. Clear your throat.",
    aftermath: "It's installed in the cathedral on Sunday.",
  },
]
