// The private dinners that the player has sat down to, with the latest first.
import json { Json }
import ./private_dinner { Plan }
import ./round { StarCount }

const most_entries = 12

// Sittings are numbered from 1, so that two tabs' books can be put in order. An entry that an older
// version of the page saved has 0.
pub data Entry { plan: Plan, stars: StarCount = 0, sitting: Int = 0 }
pub Entry is Json

// The book once the player has sat down to `plan`.
pub fn after_sitting(entries: [Entry], plan: Plan) -> List<Entry> {
  // The table is first, with any stars that it had. The latest eleven others follow as they were.
  spec others = entries.filter(entry => entry.plan != plan)
  claim result.size == 1 + min(others.size, 11) and result[1..] == others[..result.size - 1]
  claim result[0].plan == plan
  claim result[0].stars == (entries.first_where(entry => entry.plan == plan)?.stars else 0)
  claim every entry in entries { entry.sitting < result[0].sitting }

  stars = entries.first_where(entry => entry.plan == plan)?.stars else 0
  latest = entries.map(entry => entry.sitting).max() else 0
  var book = entries.filter(entry => entry.plan != plan)
  book.insert(0, Entry { plan, stars, sitting: latest + 1 })
  book.truncate(most_entries)
  book
}

pub fn after_result(entries: [Entry], plan: Plan, stars: StarCount) -> List<Entry> {
  // No win goes unrecorded, whatever was in the book.
  claim if stars > 0 {
    result.any(entry => entry.plan == plan and entry.stars >= stars)
  }

  // A win puts a missing table first, with just those stars, ahead of the latest eleven others.
  spec is_put_back = stars > 0 and entries.all(entry => entry.plan != plan)
  claim if is_put_back {
    result.size == 1 + min(entries.size, 11)
      and result[0].plan == plan
      and result[0].stars == stars
      and result[1..] == entries[..result.size - 1]
  }

  // Otherwise no table moves or loses a star, and only this one gains any.
  claim is_put_back or result.size == entries.size
  claim is_put_back or every i, entry in entries {
    result[i].plan == entry.plan
      and result[i].stars == if entry.plan == plan { max(entry.stars, stars) } else { entry.stars }
  }

  if stars > 0 and not entries.any(entry => entry.plan == plan) {
    var book = after_sitting(entries, plan)
    book[0].stars = stars
    return book
  }

  entries.map(entry => {
    if entry.plan == plan and stars > entry.stars { Entry { ..entry, stars } } else { entry }
  })
}

spec fn is_kept(entry: Entry, book: [Entry]) -> Bool {
  book.any(kept => kept.plan == entry.plan and kept.stars >= entry.stars)
}

spec fn is_pushed_off(entry: Entry, book: [Entry]) -> Bool {
  book.size == 12 and book.all(kept => kept.sitting >= entry.sitting)
}

spec fn is_drawn_from(book: [Entry], entries: [Entry]) -> Bool {
  every i, kept in book {
    book[..i].all(earlier => earlier.plan != kept.plan) and is_kept(kept, entries)
  }
}

// Both books as one. A tie goes to `theirs`, so a tab that has nothing to add has nothing to save.
pub fn merged(theirs: [Entry], ours: [Entry]) -> List<Entry> {
  // Neither tab loses a table or a star, unless twelve that are at least as recent push it off.
  claim every entry in theirs { is_kept(entry, result) or is_pushed_off(entry, result) }
  claim every entry in ours { is_kept(entry, result) or is_pushed_off(entry, result) }

  // No table is listed twice, and none is made up or given a star that it didn't have.
  claim result.size <= 12 and is_drawn_from(result, theirs + ours)

  all = (theirs + ours).sorted_by(entry => -entry.sitting)
  var book = List<Entry>()
  for at, entry in all {
    invariant book.size <= 12 and is_drawn_from(book, all)
    invariant every kept in book {
      every later in at..all.size { kept.sitting >= all[later].sitting }
    }

    invariant every done in 0..at { is_kept(all[done], book) or is_pushed_off(all[done], book) }

    if book.find_where(kept => kept.plan == entry.plan) is some(i) {
      book[i].stars = max(book[i].stars, entry.stars)
    } else if book.size < most_entries {
      book.push(entry)
    }
  }

  book
}
