// The requests of both sides that have had no answer yet, which say what an answer can be for.

// Each side numbers its own requests, so several can have one id. These count them by their id.
pub type Unanswered { initializes: Map<Text, Int>, others: Map<Text, Int> }

pub fn Unanswered.new() -> Unanswered { Unanswered { initializes: Map(), others: Map() } }

// An answer to `initialize` is a result that has capabilities, or else an error.
pub type Shape = capabilities | error | other

// A message's part in the exchange of requests and answers.
pub type Role =
  | initialize(id: Text)
  | other_request(id: Text)
  | answer(id: Text, Shape)
  | notification

// Adds a request, or crosses off the one that an answer is for. Returns whether the message is a
// result of `initialize`, whose request may be missing.
pub fn Unanswered.track(edit self, role: Role) -> Bool {
  match role {
    :initialize(id) => @initializes.increment(id)
    :other_request(id) => @others.increment(id)
    :answer(id, shape) => return @cross_off(id, shape)
    :notification => {}
  }

  false
}

// The stream doesn't say who sent what, so an id alone doesn't tell what an answer is for. Nor does
// its shape, since a command's answer may have any.
fn Unanswered.cross_off(edit self, id: Str, shape: Shape) -> Bool {
  is_for_other = @others.has(id) and not (shape is :capabilities and @initializes.has(id))
  if is_for_other {
    remove_one(edit @others, id)
  } else if shape is not :other {
    @remove_initialize(id)
  }

  shape is :capabilities and not is_for_other
}

pub fn Unanswered.remove_initialize(edit self, id: Str) { remove_one(edit @initializes, id) }

fn remove_one(edit counts: Map<Text, Int>, id: Str) {
  count = counts.get(id) else return
  if count > 1 { counts[id] = count - 1 } else { counts.swap_remove(id) }
}
