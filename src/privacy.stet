// Proves that what a speaker or a visitor is told doesn't depend on what's hidden from them.
// Nothing calls this code.
import calls { CallError, Edit, Seen }
import error
import server/backend { Now, Tx, User }
import server/private_rows { Private }
import ./account { Me }
import ./board { Board }
import ./meaning { saved_call, saved_entry }
import ./profiles { Profile }
import ./proposals { ListedProposal, Pitch, Submission }
import ./rows { Biography, Proposal, Rating, UserName }
import ./state { State }

// Every query that reads the saved rows and doesn't take `Staff`. Add a case for each new one.
pub type Query =
  | board
  | me(is_signed_in: Bool)
  | profile
  | proposals
  | proposal(id: Text)
  | why_not_submit

type Answer =
  | board(Board)
  | me(Me?)
  | profile(Profile)
  | proposals(List<ListedProposal>)
  | proposal(Submission)
  | why_not_submit(Text?)
  | refused(CallError)
  | failed(error.Error)

fn answer(db: State, user: User, now: Now, query: Query) -> Answer {
  ask(db, user, now, query) catch failure {
    match failure {
      CallError(refusal) => :refused(refusal)
      error.Error(fault) => :failed(fault)
    }
  }
}

fn ask(db: State, user: User, now: Now, query: Query) -> Answer {
  match query {
    :board => :board(board.show(db, now))
    :me(is_signed_in) => :me(account.me(if is_signed_in { user } else { none }, db))
    :profile => :profile(profiles.mine(user, db))
    :proposals => :proposals(proposals.mine(user, db, now))
    :proposal(id) => :proposal(proposals.one(user, db, id))
    :why_not_submit => :why_not_submit(proposals.why_not_submit(user, db, now))
  }
}

pub fn ratings_change_no_answer(
  edit db: State,
  user: User,
  now: Now,
  query: Query,
  key: (Text, Text),
  rating: Private<Rating>,
) -> ProofOnly<Bool> fails nothing {
  claim result

  before = answer(db, user, now, query)
  db.ratings.put(key, rating)
  after = answer(db, user, now, query)
  proof_only(identical(before, after))
}

pub fn others_profiles_change_no_answer(
  edit db: State,
  user: User,
  now: Now,
  query: Query,
  other_id: Text,
  name: UserName,
  biography: Private<Biography>,
) -> ProofOnly<Bool> fails nothing {
  claim result

  if other_id == user.id { return proof_only(true) }
  before = answer(db, user, now, query)
  db.names.put(other_id, name)
  db.biographies.put(other_id, biography)
  after = answer(db, user, now, query)
  proof_only(identical(before, after))
}

pub fn draft_changes_no_answer(
  edit db: State,
  user: User,
  now: Now,
  query: Query,
  other: State,
) -> ProofOnly<Bool> fails nothing {
  claim result

  before = answer(db, user, now, query)
  db.draft = copy other.draft
  db.edited_since_drafted = copy other.edited_since_drafted
  after = answer(db, user, now, query)
  proof_only(identical(before, after))
}

// Asking for a proposal doesn't even show whether someone else has one with that id.
pub fn others_proposals_stay_unknown(
  edit db: State,
  user: User,
  now: Now,
  asked_id: Text,
  id: Text,
) -> ProofOnly<Bool> fails nothing {
  claim result

  if db.proposals.get(id)?.owner == user.id { return proof_only(true) }
  before = answer(db, user, now, :proposal(asked_id))
  db.proposals.remove(id)
  after = answer(db, user, now, :proposal(asked_id))
  proof_only(identical(before, after))
}

// The public page depends on nothing in a proposal but its speaker, its topic and its status.
pub fn words_change_no_figure(
  edit db: State,
  user: User,
  now: Now,
  id: Text,
  reworded: Private<Proposal>,
) -> ProofOnly<Bool> fails nothing {
  claim result

  saved = db.proposals.get(id) else return proof_only(true)
  before = answer(db, user, now, :board)
  db.proposals.put(id, reworded)
  prove if saved_entry(db, saved) == saved_entry(db, reworded) {
    saved_call(db).entries == saved_call(old db).entries
  }

  after = answer(db, user, now, :board)
  proof_only(saved_entry(db, saved) != saved_entry(db, reworded) or identical(before, after))
}

// ## What a speaker does

// Every mutation with which a speaker changes a proposal. A new one needs a case and a proof.
type Step = submit(Pitch) | reword(id: Text, change: Edit<Pitch>) | withdraw(Seen<Submission>)

type Outcome =
  | submitted(Text)
  | reworded(Pitch)
  | withdrawn
  | refused(CallError)
  | failed(error.Error)

// This and the next two are inline, so that a proof sees the mutations themselves.
inline fn take_step(edit db: State, edit tx: Tx, user: User, step: Step) -> Outcome {
  match step {
    :submit(pitch) => :submitted(proposals.submit(user, edit db, edit tx, pitch))
    :reword(id, change) => :reworded(proposals.reword(user, edit db, edit tx, id, change))
    :withdraw(seen) => {
      proposals.withdraw(user, edit db, edit tx, seen)
      :withdrawn
    }
  }
}

inline fn outcome(edit db: State, edit tx: Tx, user: User, step: Step) -> Outcome {
  take_step(edit db, edit tx, user, step) catch failure {
    match failure {
      CallError(refusal) => :refused(refusal)
      error.Error(fault) => :failed(fault)
    }
  }
}

// With any other draft, a speaker gets the same answer or refusal, and the same proposals.
inline fn ignores_draft(
  edit db: State,
  edit tx: Tx,
  user: User,
  step: Step,
  other: State,
) -> ProofOnly<Bool> fails nothing {
  var other_db = copy db, other_tx = copy tx

  // allow(lost-edit): the second run is only for comparing.
  other_db.draft = copy other.draft
  other_db.edited_since_drafted = copy other.edited_since_drafted
  one = outcome(edit db, edit tx, user, step)

  // allow(lost-edit): the second run is only for comparing.
  another = outcome(edit other_db, edit other_tx, user, step)
  proof_only(identical(one, another) and identical(db.proposals, other_db.proposals))
}

pub fn draft_changes_no_submission(
  edit db: State,
  edit tx: Tx,
  user: User,
  pitch: Pitch,
  other: State,
) -> ProofOnly<Bool> fails nothing {
  claim result

  ignores_draft(edit db, edit tx, user, :submit(pitch), other)
}

pub fn draft_changes_no_edit(
  edit db: State,
  edit tx: Tx,
  user: User,
  id: Text,
  change: Edit<Pitch>,
  other: State,
) -> ProofOnly<Bool> fails nothing {
  claim result

  ignores_draft(edit db, edit tx, user, :reword(id, change), other)
}

pub fn draft_changes_no_withdrawal(
  edit db: State,
  edit tx: Tx,
  user: User,
  seen: Seen<Submission>,
  other: State,
) -> ProofOnly<Bool> fails nothing {
  claim result

  ignores_draft(edit db, edit tx, user, :withdraw(seen), other)
}
