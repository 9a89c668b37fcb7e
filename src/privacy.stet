// Proves that asking for a field tells an outsider nothing about it. Nothing calls this code.
import server/backend { User }
import ./board
import ./corrections
import ./estimate
import ./field_setup
import ./settling
import ./state { Name, State }

// Someone who may not see a field is refused in the same way whatever is saved, and so just as they
// would be if it didn't exist. Add each new query that takes a field's id.
pub fn refusal_tells_nothing(
  one: State,
  other: State,
  user: User,
  id: Text,
  number: Int,
  driver: Name?,
  debtor: Int,
  creditor: Int,
) -> ProofOnly<Bool> fails nothing {
  claim result

  screen = is_refused_alike(one, other, db => board.get(user, db, id))
  earlier = is_refused_alike(one, other, db => corrections.list(user, db, id, number))
  weight = is_refused_alike(one, other, db => estimate.for_driver(user, db, id, driver))
  details = is_refused_alike(one, other, db => field_setup.details(user, db, id))
  model = is_refused_alike(one, other, db => field_setup.model(user, db, id))
  offered =
    is_refused_alike(one, other, db => settling.destinations(user, db, id, debtor, creditor))

  // `model` first asks whether they run a crew themselves, which is no secret from them.
  spec is_same_outsider = not one.may_see(user.id, id)
    and not other.may_see(user.id, id)
    and one.crews.has(user.id) == other.crews.has(user.id)
  proof_only(
    not is_same_outsider or (screen and earlier and weight and details and model and offered)
  )
}

fn is_refused_alike<T, E>(
  one: State,
  other: State,
  ask: fn(State) -> T fails E,
) -> ProofOnly<Bool> {
  (first, second) = (refusal(() => ask(one)), refusal(() => ask(other)))
  proof_only(first is not none and identical(first, second))
}

fn refusal<T, E>(ask: fn() -> T fails E) -> E? {
  _ = ask() catch refused { return refused }
  none
}
