// The steps that Undo and Redo can take.

// `scene` is what taking the step brings back. `is_replace` says that the step was a New, an Open
// or an example, which put one scene in place of another.
pub data Step<T> { scene: T, is_replace: Bool = false }

// The next step to take is last in each list. `recent` is how many are kept one by one.
pub type History<T> { recent: Size, past: List<Step<T>> = [], future: List<Step<T>> = [] }

pub fn History.new<T>(recent: Size) -> History<T> { History<T> { recent } }

pub fn History.can_undo(self) -> Bool {
  claim result == (@past.size > 0)

  not @past.is_empty()
}

pub fn History.can_redo(self) -> Bool { not @future.is_empty() }

// Adds a step for a change that has been made.
pub fn History.record(edit self, take step: Step<T>) {
  spec steps = old @past + [old step]

  // No replaced scene is ever forgotten.
  claim every lost in steps {
    if lost.is_replace {
      any kept in @past { identical(kept, lost) }
    }
  }

  // The latest steps are all there, in order.
  claim every back in 1..=min(@recent, steps.size) {
    back <= @past.size and identical(@past[@past.size - back], steps[steps.size - back])
  }

  @future.clear()
  @past.push(step)

  // One step has just stopped being recent. Any before it were kept for being a Replace.
  aged = @past.size - @recent - 1
  if aged >= 0 and not @past[aged].is_replace { _ = @past.remove(aged) }
}

// These two return whether there was a step to take.
pub fn History.undo(edit self, edit scene: T) -> Bool {
  cross(edit scene, edit @past, edit @future)
}

pub fn History.redo(edit self, edit scene: T) -> Bool {
  cross(edit scene, edit @future, edit @past)
}

// Takes just the next step, and leaves one that leads back. A Replace is still one when it's
// redone.
fn cross<T>(edit scene: T, edit from: List<Step<T>>, edit to: List<Step<T>>) -> Bool {
  claim result == (old from.size > 0)
  claim if (old from).last() is some(step) {
    identical(scene, step.scene)
      and identical(from, (old from)[..from.size])
      and from.size == old from.size - 1
      and identical(to, old to + [Step { scene: old scene, is_replace: step.is_replace }])
  }

  var step = from.pop() else return false
  step.scene = replace(edit scene, step.scene)
  to.push(step)
  true
}

pub fn History.clear(edit self) {
  @past.clear()
  @future.clear()
}
