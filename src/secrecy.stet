// Proves that what the State tells players gives away nothing about a builder's key. Nothing calls
// this code.
part of state

// Every way in which a command consults the State. Add a case for each new one.
pub type Question =
  | moor
  | news
  | is_ruin(Work, Moment)
  | add_builder(Name, KeyHash, Moment)
  | is_key_of(Name, guess: KeyHash)
  | mark_active(Name, Moment)
  | build(builder: Name, Square, Order, Moment)

type Answer = moor(Moor) | news(News) | truth(Bool) | changed(Moor, News) | refused(Refusal)

fn answer(state: State, question: Question) -> Answer fails nothing {
  var draft = copy state
  match question {
    :moor => :moor(state.moor())
    :news => :news(state.news)
    :is_ruin(work, now) => :truth(state.is_ruin(work, now))
    :is_key_of(name, guess) => :truth(state.is_key_of(name, guess))
    :add_builder(name, key_hash, now) => {
      // allow(lost-edit): Each question is tried on a copy, and only its answer is kept.
      draft.add_builder(name, key_hash, now) catch refusal { return :refused(refusal) }
      :changed(draft.moor(), draft.news)
    }
    :mark_active(name, now) => {
      draft.mark_active(name, now)
      :changed(draft.moor(), draft.news)
    }
    :build(builder, place, order, now) => {
      draft.build(builder, place, order, now) catch refusal { return :refused(refusal) }
      :changed(draft.moor(), draft.news)
    }
  }
}

// Giving a name another key changes no answer and no refusal, except to a guess of one of the two.
pub fn no_answer_depends_on_a_key(
  edit state: State,
  question: Question,
  name: Name,
  other_hash: KeyHash,
) -> ProofOnly<Bool> fails nothing {
  claim result

  builder = state.builders.get(name) else return proof_only(true)
  if question is :is_key_of(_, guess) and (guess == builder.key_hash or guess == other_hash) {
    return proof_only(true)
  }

  before = answer(state, question)
  state.builders.put(name, Builder { ..builder, key_hash: other_hash })
  after = answer(state, question)
  proof_only(before == after)
}
