// How a mistake in an audit is worded, and which is reported if there are several.
import cores
import ./background
import ./picture { Unreadable }

// A mistake in the audit's files, as a message for the auditor.
pub data BadInput { message: Text }

pub fn bad(name: Str, why: Str) -> BadInput { BadInput { message: "{name}: {why}" } }

pub fn BadInput.on_screen(self, name: Str) -> BadInput { bad("screen \"{name}\"", @message) }

// Names the picture, if `work` finds something wrong with it.
pub fn reading_picture<R, E>(
  name: Str,
  work: fn() -> R fails background.Problem | Unreadable | E,
) -> R {
  (work() catch background.Problem(problem) {
    fail bad(name, problem.message)
  }) catch Unreadable(e) {
    fail bad(name, e.why)
  }
}

pub type Outcome<R> = loaded(R) | refused(BadInput)

pub fn attempt<R>(work: fn() -> R fails BadInput) -> Outcome<R> {
  :loaded(work() catch mistake { return :refused(mistake) })
}

// Loads the items on all cores. A failure doesn't cancel the others, so that the mistake that's
// reported is the first in the list, and not whichever was found soonest.
pub fn load_each<T, R: Copy + Owned>(
  items: [T],
  load_one: concurrent fn(T) -> R fails BadInput,
) -> List<R> {
  outcomes = cores.map(items, item => attempt(() => load_one(item)))
  var results = List<R>()
  for outcome in take outcomes {
    match take outcome {
      :loaded(value) => results.push(value)
      :refused(e) => fail e
    }
  }

  results
}
