// Who may see and do what. Queries and mutations ask these functions, and don't test the user
// themselves. An export that's only for chairs takes a `Staff`.
import calls
import server/backend { Staff, User }
import server/private_rows { Private }
import ./forecast { Entry }
import ./meaning { drafted_call, is_in_draft, saved_call }
import ./proposals { Version }
import ./roles { Role }
import ./rows { Proposal }
import ./state { State, opened }

pub fn is_chair(user: User) -> Bool { user.role >= Role.chair.rank() }

// Returns none if the row is someone else's.
pub fn own<T>(user: User, stored: Private<T>) -> read T? {
  from stored
  claim (result is not none) == (stored.owner == user.id)

  stored.read(private_rows.read_as(user.id))
}

// Someone else's proposal gets the same refusal as one that doesn't exist.
pub fn own_proposal(db: State, user: User, id: Str) -> Proposal {
  if db.proposals.get(id) is some(stored) and own(user, stored) is some(proposal) {
    return proposal
  }

  fail calls.not_found("You have no such proposal. It may have been withdrawn.")
}

// Every proposal, without its words. Anyone may be shown figures that are worked out from these,
// but not the entries themselves.
pub fn entries(db: State) -> List<Entry> {
  claim result == saved_call(db).entries

  db.proposals.all().keys().map(id => {
    stored = db.proposals.get(id) else never
    proposal = stored.read(private_rows.read_as(stored.owner)) else never
    Entry(stored.owner, proposal, db.disabled.has(stored.owner))
  })
}

// Only the server library can make a Staff, and it does so only for a chair or an admin.
pub fn for_chair<T: Copy>(_: Staff, stored: Private<T>) -> T {
  stored.read(private_rows.read_as(stored.owner)) else never
}

pub data Found {
  id: Text,
  speaker_id: Text,
  proposal: Proposal,
  is_speaker_disabled: Bool,
  is_drafted: Bool,
}

pub fn Found.entry(self) -> Entry { Entry(@speaker_id, @proposal, @is_speaker_disabled) }

pub fn Found.version(self) -> Version { Version { id: @id, revision: @proposal.revision } }

pub fn Found.drafted_entry(self) -> Entry {
  if @is_drafted { Entry { ..@entry(), status: :accepted } } else { @entry() }
}

pub fn any_proposal(db: State, chair: Staff, id: Str) -> Found {
  stored = db.proposals.get(id) else fail calls.not_found("That proposal has been withdrawn.")
  Found {
    id,
    speaker_id: stored.owner,
    proposal: for_chair(chair, stored),
    is_speaker_disabled: db.disabled.has(stored.owner),
    is_drafted: db.is_drafted(stored.owner, id),
  }
}

pub spec fn Found.is_saved(self, db: State) -> Bool {
  db.proposals.row(@id) is some(stored)
    and stored.owner == @speaker_id
    and opened(stored) == @proposal
    and db.disabled.has(stored.owner) == @is_speaker_disabled
    and is_in_draft(db, @id) == @is_drafted
}

pub spec fn are_all_saved(all: [Found], db: State) -> Bool {
  all.size == db.proposals.entries().size and every at, found in all {
    found.id == db.proposals.entries()[at].0 and found.is_saved(db)
  }
}

// Oldest first.
pub fn all_proposals(db: State, chair: Staff) -> List<Found> {
  claim if succeeds {
    result.map(it => it.entry()) == saved_call(db).entries and result.all_distinct(it => it.id)
  }

  claim if succeeds {
    result.map(it => it.drafted_entry()) == drafted_call(db).entries
  }

  claim if succeeds { are_all_saved(result, db) }

  db.proposals.all().keys().map(id => any_proposal(db, chair, id))
}

// Like `entries`, but as if the drafted talks were accepted. These figures are only for chairs.
pub fn drafted_entries(db: State, chair: Staff) -> List<Entry> {
  claim if succeeds { result == drafted_call(db).entries }

  all_proposals(db, chair).map(it => it.drafted_entry())
}

// Only a chair who may rate a proposal may see its ratings.
pub fn may_rate(chair_id: Str, speaker_id: Str) -> Bool { chair_id != speaker_id }
