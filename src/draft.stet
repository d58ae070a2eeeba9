// Every way in which a talk joins or leaves the chairs' draft, and gains or loses the mark "Edited
// since drafted". drafting.stet has the chairs' calls, which check first.
import ./access { Found }
import ./rows { DraftedTalk }
import ./state { State }

// ## What a chair does to the draft

pub fn put_in(edit db: State, found: Found) {
  talk = DraftedTalk { proposal_id: found.id, topic_id: found.proposal.topic_id }
  db.draft.put(found.speaker_id, talk)
  db.edited_since_drafted.remove(found.id)
}

pub fn take_out(edit db: State, speaker_id: Str, proposal_id: Str) {
  if db.is_drafted(speaker_id, proposal_id) { db.draft.remove(speaker_id) }
}

pub fn empty(edit db: State) { db.draft.clear() }

// ## What else takes a talk out

// For a proposal that's decided on or withdrawn, which leaves no trace.
pub fn forget(edit db: State, speaker_id: Str, proposal_id: Str) {
  take_out(edit db, speaker_id, proposal_id)
  db.edited_since_drafted.remove(proposal_id)
}

pub fn drop_edited(edit db: State, speaker_id: Str, proposal_id: Str) {
  if not db.is_drafted(speaker_id, proposal_id) { return }
  db.draft.remove(speaker_id)
  db.edited_since_drafted.put(proposal_id, ())
}

pub fn drop_disabled(edit db: State, speaker_id: Str) { db.draft.remove(speaker_id) }
