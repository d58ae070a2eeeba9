// Announcing the draft, which decides on many proposals in one change.
import calls { Seen }
import server/backend { Staff, Tx }
import server/private_rows { Private }
import ./access { Found }
import ./account
import ./decisions { check_may_accept }
import ./forecast { Entry, Forecast }
import ./notices
import ./proposals { Version }
import ./rows { Proposal, Status }
import ./state { State }
import ./topics

// How far the public number that could be filled would fall.
pub data Drop { before: Int, after: Int }

// What a chair confirms. It leaves out what may change harmlessly, such as a speaker's name.
pub data Plan { declines_rest: Bool, accepted: List<Version>, declined: List<Version>, drop: Drop? }

pub data NamedTalk { key id: Text, title: Text, speaker: Text, topic: Text }

pub data Preview {
  plan: Plan,
  accepted: List<NamedTalk>,
  edited: List<NamedTalk>,  // those to be declined that are marked "Edited since drafted"
  mailed: Int,
}

export query preview(chair: Staff, db: State, declines_rest: Bool) -> Preview {
  all = access.all_proposals(db, chair)
  (accepted, declined) = (all.filter(it => it.is_drafted), rest(db, all, declines_rest))
  Preview {
    plan: Plan(db, all, declines_rest),
    accepted: accepted.map(it => NamedTalk(db, it)),
    edited: declined.filter(it => db.edited_since_drafted.has(it.id)).map(it => NamedTalk(db, it)),
    mailed: speakers_of(accepted + declined).size,
  }
}

export mutation announce(chair: Staff, edit db: State, edit tx: Tx, seen: Seen<Plan>) {
  (all, declines_rest) = (access.all_proposals(db, chair), seen.value.declines_rest)
  seen.check_unchanged(
    Plan(db, all, declines_rest),
    message: "Something has changed since that summary, so nothing was announced. Please look again.",
  )

  (accepted, declined) = (all.filter(it => it.is_drafted), rest(db, all, declines_rest))
  if accepted.is_empty() and declined.is_empty() {
    fail calls.invalid("There's nothing to announce.")
  }

  for found in accepted { settle(edit db, found, :accepted) }
  for found in declined { settle(edit db, found, :declined) }
  for speaker_id in speakers_of(accepted + declined) {
    notices.tell_speaker(edit tx, speaker_id, is_reopened: false)
  }
}

fn settle(edit db: State, found: Found, status: Status) {
  db.forget_drafting(found.speaker_id, found.id)
  if status is :accepted {
    check_may_accept(db, found.speaker_id, found.proposal.topic_id)
  }

  db.proposals.put(found.id, Private(found.speaker_id, Proposal { ..found.proposal, status }))
}

fn Plan.new(db: State, all: [Found], declines_rest: Bool) -> Plan {
  announced = all.map(it => if declines_rest and is_left_out(db, it) {
    Entry { ..it.entry(), status: :declined }
  } else {
    it.drafted_entry()
  })

  before = Forecast(topics.wanted(db), all.map(it => it.entry())).fillable()
  after = Forecast(topics.wanted(db), announced).fillable()
  Plan {
    declines_rest,
    accepted: all.filter(it => it.is_drafted).map(version_of),
    declined: rest(db, all, declines_rest).map(version_of),
    drop: if after < before { Drop { before, after } } else { none },
  }
}

fn rest(db: State, all: [Found], declines_rest: Bool) -> List<Found> {
  all.filter(it => declines_rest and is_left_out(db, it))
}

fn is_left_out(db: State, found: Found) -> Bool {
  found.proposal.status is :pending
    and not found.is_speaker_disabled
    and not db.has_talk(found.speaker_id)
    and not db.draft.has(found.speaker_id)
}

fn speakers_of(decided: [Found]) -> Set<Text> { Set.of(decided.map(it => it.speaker_id)) }

fn version_of(found: Found) -> Version {
  Version { id: found.id, revision: found.proposal.revision }
}

fn NamedTalk.new(db: State, found: Found) -> NamedTalk {
  NamedTalk {
    id: found.id,
    title: found.proposal.title,
    speaker: account.name_of(db, found.speaker_id),
    topic: topics.name_of(db, found.proposal.topic_id),
  }
}
