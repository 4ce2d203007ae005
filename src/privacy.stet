// Proves that a household's page and the list of equipment tell a volunteer nothing about the
// details of another's household, even by a refusal. Nothing calls this code.
//
// The prover can't compare two runs of a query that walks the households or reads them in a loop.
// Those have claims of their own, and access.tests compares two runs of every route.
import server/backend { Now, User }
import server/private_rows { Private }
import ./book { Household }
import ./equipment
import ./households
import ./roles { Role }
import ./state { State }

type Outcome<T, E> = replied(T) | refused(E)

fn outcome<T, E>(call: fn() -> T fails E) -> Outcome<T, E> {
  :replied(call() catch failure { return :refused(failure) })
}

pub fn hidden_details_change_no_reply(
  edit db: State,
  user: User,
  now: Now,
  asked_id: Text,
  hidden_id: Text,
  other: Household,
) -> ProofOnly<Bool> fails nothing {
  claim result

  owner = (db.households.get(hidden_id) else return proof_only(true)).owner
  if owner == user.id or user.role >= Role.coordinator.rank() { return proof_only(true) }

  page_before = outcome(() => households.page(user, db, asked_id))
  items_before = outcome(() => equipment.list(user, db, now))
  db.households.put(hidden_id, Private(owner, other))
  page_after = outcome(() => households.page(user, db, asked_id))
  items_after = outcome(() => equipment.list(user, db, now))
  proof_only(identical(page_before, page_after) and identical(items_before, items_after))
}
