// The private dinners that the player has sat down to, with the latest first.
import json { Json }
import ./private_dinner { Plan }
import ./progress { StarCount }

const most_entries = 12

pub data Entry { plan: Plan, stars: StarCount = 0 }
pub Entry is Json

// The book once the player has sat down to `plan`.
pub fn after_sitting(entries: [Entry], plan: Plan) -> List<Entry> {
  // The table is first, with any stars that it had. The latest eleven others follow as they were.
  spec others = entries.filter(entry => entry.plan != plan)
  claim result.size == 1 + min(others.size, 11) and result[1..] == others[..result.size - 1]
  claim result[0].plan == plan
  claim result[0].stars == (entries.first_where(entry => entry.plan == plan)?.stars else 0)

  var book = entries.filter(entry => entry.plan != plan)
  book.insert(0, entries.first_where(entry => entry.plan == plan) else Entry { plan })
  book.truncate(most_entries)
  book
}

pub fn after_result(entries: [Entry], plan: Plan, stars: StarCount) -> List<Entry> {
  // No win goes unrecorded, whatever was in the book.
  claim if stars > 0 { result.any(entry => entry.plan == plan and entry.stars >= stars) }

  // No table moves or loses a star, and only this one gains any.
  claim result.size == entries.size
  claim every i, entry in entries {
    result[i].plan == entry.plan
      and result[i].stars == if entry.plan == plan { max(entry.stars, stars) } else { entry.stars }
  }

  entries.map(entry => {
    if entry.plan == plan and stars > entry.stars { Entry { plan, stars } } else { entry }
  })
}
