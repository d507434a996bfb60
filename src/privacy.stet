// Proves that what a manager is told doesn't depend on another restaurant's details or stops. Each
// proof asks a question, changes a secret, and asks again. Nothing calls this code.
import calls { CallError }
import error
import time { Date }
import server/backend { Now, User }
import server/private_rows { Private }
import ./access
import ./entries
import ./restaurants
import ./roles { Role }
import ./rows { Reason, Restaurant, Run }
import ./runs
import ./state { State }
import ./status { Status }

// The three queries that list restaurants or drums aren't here, since a proof can't compare two
// loops over a changed table. They claim whose rows they list, and privacy.tests compares their
// replies.
pub type Question =
  | status(drum_id: Text)
  | history(drum_id: Text)
  | details(restaurant_id: Text)
  | sheet(day: Date)
  | earlier_runs(before: Date)

type Answer =
  | status(Status)
  | history(List<entries.Listed>)
  | details(restaurants.Details)
  | sheet(runs.Sheet?)
  | earlier_runs(List<runs.Totals>)
  | refused(CallError)
  | failed(error.Error)

fn ask(user: User, db: State, now: Now, question: Question) -> Answer {
  match question {
    :status(id) => Answer.status(status.one(user, db, now, id))
    :history(id) => :history(entries.history(user, db, id))
    :details(id) => :details(restaurants.details(user, db, id))
    :sheet(day) => :sheet(runs.sheet(user, db, now, day))
    :earlier_runs(day) => :earlier_runs(runs.earlier(user, db, day))
  } catch failure {
    match failure {
      CallError(refusal) => :refused(refusal)
      error.Error(problem) => :failed(problem)
    }
  }
}

// This doesn't call access.stet, or a mistake there would change the rule along with the code.
fn is_outsider(db: State, user: User, restaurant_id: Str) -> Bool {
  user.role <= Role.manager.rank() and not db.managers.has((user.id, restaurant_id))
}

// Whether another restaurant's stop was skipped, and why.
pub fn skip_is_hidden(
  edit db: State,
  user: User,
  now: Now,
  question: Question,
  day: Date,
  drum_id: Text,
  reason: Reason,
) -> ProofOnly<Bool> fails nothing {
  claim result

  drum = db.drums.get(drum_id) else return proof_only(true)
  if not is_outsider(db, user, drum.owner) { return proof_only(true) }
  before = ask(user, db, now, question)
  db.skips.put((day, drum_id), reason)
  after = ask(user, db, now, question)
  proof_only(identical(before, after))
}

// Another restaurant's name, address, phone and directions.
pub fn details_are_hidden(
  edit db: State,
  user: User,
  now: Now,
  question: Question,
  id: Text,
  details: Restaurant,
) -> ProofOnly<Bool> fails nothing {
  claim result

  if db.restaurants.get(id)?.owner != id or not is_outsider(db, user, id) {
    return proof_only(true)
  }

  before = ask(user, db, now, question)
  db.restaurants.put(id, Private(id, details))
  after = ask(user, db, now, question)
  proof_only(identical(before, after))
}

// Whether a run was sent, and everything about it but which of the manager's own drums are on it.
pub fn run_is_hidden(
  edit db: State,
  user: User,
  now: Now,
  question: Question,
  day: Date,
  run: Run,
) -> ProofOnly<Bool> fails nothing {
  claim result

  spec earlier = db
  spec has_same_own_stops = every id: Text {
    if db.drums.row(id) is some(drum) and not is_outsider(db, user, drum.owner) {
      state.stops_at(db.runs.row(day), id) == state.stops_at(run, id)
    }
  }

  if user.role > Role.manager.rank() { return proof_only(true) }
  before = ask(user, db, now, question)
  db.runs.put(day, run)
  prove if has_same_own_stops
      and question is :status(id)
      and db.drums.row(id) is some(drum)
      and not is_outsider(db, user, drum.owner) {
    every date: Date { earlier.awaits_truck(id, date) == db.awaits_truck(id, date) }
  }

  // Only a status reads the runs. Without this step the proof is slow, and any edit may upset it.
  prove if has_same_own_stops
      and question is :status(id)
      and access.drum(db, user, id) returns placed {
    identical(Status(earlier, user, placed, db.today(now)), Status(db, user, placed, db.today(now)))
  }

  after = ask(user, db, now, question)
  proof_only(if has_same_own_stops { identical(before, after) })
}
