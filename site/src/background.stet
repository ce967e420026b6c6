// Works out slow answers on another thread, so that typing stays smooth.
import worker

// A worker is sent a copy of the question, so that has to hold all that its answer depends on.
pub trait Question {
  type Answer: Copy + Owned
  answer(self) -> Self.Answer uses nothing
}

// Answers `question`, if there is one, and starts again whenever it changes.
pub helper answer_to<Q: Question + Copy + Owned + Equal>(question: Q?) {
  // The answer is kept with its question, so that it's never given for another.
  var latest: (Q, Q.Answer)? = none

  // This is none until the work is done.
  pub live value = if @latest is some((asked, answer)) and asked == question {
    some(answer)
  } else {
    none
  }

  task find_answer {
    restart on question

    // If the worker's script can't be loaded, as when the page has gone offline, the page's own
    // thread does the work. That may hold up typing, but the answer still comes.
    asked = copy (question else return)
    answer = await worker.run(() => asked.answer()) else asked.answer()
    @latest = (asked, answer)
  }
}
