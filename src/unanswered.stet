// The requests of both sides that have had no answer yet, which say what an answer can be for.

// Each side numbers its own requests, so several can have one id. These count them by their id.
pub type Unanswered { initializes: Map<Text, Int>, others: Map<Text, Int> }

pub fn Unanswered.new() -> Unanswered { Unanswered { initializes: Map(), others: Map() } }

// An answer to `initialize` is a result that has capabilities, or else an error.
pub type Shape = capabilities | error | other

pub fn Unanswered.add(edit self, id: Str, method: Str) {
  if method == "initialize" { @initializes.increment(id) } else { @others.increment(id) }
}

// Crosses off the request that an answer is for. Returns whether it's a result of `initialize`,
// whose request may be missing.
pub fn Unanswered.answer(edit self, id: Str, shape: Shape) -> Bool {
  is_for_other = @others.has(id) and not (shape is :capabilities and @initializes.has(id))
  if is_for_other {
    remove_one(edit @others, id)
  } else if shape is not :other {
    @remove_initialize(id)
  }

  shape is :capabilities and not is_for_other
}

pub fn Unanswered.remove_initialize(edit self, id: Str) { remove_one(edit @initializes, id) }

fn remove_one(edit counts: Map<Text, Int>, id: Str) {
  count = counts.get(id) else return
  if count > 1 { counts[id] = count - 1 } else { counts.swap_remove(id) }
}
