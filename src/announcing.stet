// Announcing the draft, which decides on many proposals in one change.
part proofs/announcing

import calls { Seen }
import server/backend { Staff, Tx }
import server/private_rows { Private }
import ./access { Found }
import ./account
import ./decisions { only_decides, settle }
import ./forecast { Entry, Forecast }
import ./meaning { Call, is_in_draft, saved_call, saved_entry }
import ./notices
import ./proposals { Version, is_current }
import ./rows { Proposal, Status }
import ./state { State, accepts_soundly, opened }
import ./topics

// How far the public number that could be filled would fall.
pub data Drop { before: Int, after: Int }

// The part of a summary that the chair's confirmation sends back. It leaves out what may change
// harmlessly, such as a speaker's name.
pub data Plan { declines_rest: Bool, accepted: List<Version>, declined: List<Version>, drop: Drop? }

pub data NamedTalk { key id: Text, title: Text, speaker: Text, topic: Text }

// What a chair reads before they announce.
pub data Summary {
  plan: Plan,
  accepted: List<NamedTalk>,
  edited: List<NamedTalk>,  // those to be declined that are marked "Edited since drafted"
  mailed: Int,
}

// ## What a plan means

// A waiting proposal of a speaker who has no talk, accepted or drafted, and isn't disabled.
spec fn is_of_the_rest(db: State, id: Text) -> Bool {
  db.proposals.row(id) is some(stored)
    and opened(stored).status is :pending
    and not db.disabled.has(stored.owner)
    and not db.has_talk(stored.owner)
    and not db.draft.has(stored.owner)
}

spec fn Plan.is_right(self, db: State) -> Bool {
  (every talk in @accepted { is_current(db, talk) })
    and every talk in @declined { is_current(db, talk) }
    and every id: Text { @accepted.any(it => it.id == id) == is_in_draft(db, id) }
    and every id: Text {
      @declined.any(it => it.id == id) == (@declines_rest and is_of_the_rest(db, id))
    }
}

spec fn Plan.status_of(self, id: Text, stored: Private<Proposal>) -> Status {
  if @accepted.any(it => it.id == id) { return :accepted }
  if @declined.any(it => it.id == id) { :declined } else { opened(stored).status }
}

// Each proposal has the status that the plan gives it, and nothing else about any has changed.
spec fn Plan.is_carried_out(self, before: State, after: State) -> Bool {
  every id: Text {
    match (before.proposals.row(id), after.proposals.row(id)) {
      (some(was), some(now)) => now.owner == was.owner
        and opened(now) == Proposal { ..opened(was), status: @status_of(id, was) }
      (was, now) => was is none and now is none
    }
  }
}

spec fn is_warning_right(drop: Drop?, before: Call, after: Call) -> Bool {
  fall = drop else return after.can_fill_as_much_as(before)
  fall.after < fall.before
    and before.is_most_fillable(fall.before)
    and after.is_most_fillable(fall.after)
}

// ## Announcing

export query preview(chair: Staff, db: State, declines_rest: Bool) -> Summary {
  claim if succeeds {
    result.plan.declines_rest == declines_rest and result.plan.is_right(db)
  }

  // The talks that the chair reads are those that they confirm.
  claim if succeeds {
    result.accepted.map(it => it.id) == result.plan.accepted.map(it => it.id)
  }

  claim if succeeds {
    every talk in result.accepted + result.edited {
      db.proposals.row(talk.id) is some(stored) and opened(stored).title == talk.title
    }
  }

  // It names each talk to be declined that was edited out of the draft, and no other.
  claim if succeeds {
    every id: Text {
      result.edited.any(it => it.id == id)
        == (declines_rest and is_of_the_rest(db, id) and db.edited_since_drafted.has(id))
    }
  }

  (plan, decided) = make_plan(db, chair, declines_rest)
  Summary {
    plan,
    accepted: decided.filter(it => it.is_drafted).map(it => NamedTalk(db, it)),
    edited: decided
      .filter(it => not it.is_drafted and db.edited_since_drafted.has(it.id))
      .map(it => NamedTalk(db, it)),
    mailed: speakers_of(decided).size,
  }
}

export mutation announce(chair: Staff, edit db: State, edit tx: Tx, seen: Seen<Plan>) {
  // It makes exactly the decisions that the chair confirmed, on the words that they confirmed.
  claim if succeeds {
    seen.value.is_right(old db) and seen.value.is_carried_out(old db, db)
  }

  claim if succeeds {
    every id: Text { not is_in_draft(db, id) }
  }

  // The public number drops only if they were warned, and then just as they were told.
  claim if succeeds {
    is_warning_right(seen.value.drop, saved_call(old db), saved_call(db))
  }

  // Nobody loses a talk that they'd been given, or that was drafted for them.
  claim if succeeds {
    every id: Text {
      if (old db).proposals.row(id) is some(was)
          and (opened(was).status is :accepted or is_in_draft(old db, id)) {
        db.proposals.row(id) is some(now) and opened(now).status is :accepted
      }
    }
  }

  // The proofs of the store's rules go by this.
  claim if succeeds { accepts_soundly(old db, db) and only_decides(old db, db) }

  declines_rest = seen.value.declines_rest
  (plan, decided) = make_plan(db, chair, declines_rest)
  seen.check_unchanged(
    plan,
    message: "Something has changed since that summary, so nothing was announced. Please look again.",
  )

  if decided.is_empty() { fail calls.invalid("There's nothing to announce.") }

  decide_all(edit db, chair, decided)
  proof announced_as_foreseen(old db, db, declines_rest)
  for speaker_id in speakers_of(decided) {
    notices.tell_speaker(edit tx, speaker_id, is_reopened: false)
  }
}

// Accepts those that are drafted, and declines the others. The summary has warned of any gap.
fn decide_all(edit db: State, chair: Staff, decided: [Found]) {
  proved require decided.all_distinct(it => it.id) and every found in decided { found.is_saved(db) }
  claim if succeeds {
    has_decided(old db, db, decided) and accepts_soundly(old db, db)
  }

  for done, found in decided {
    invariant has_decided(old db, db, decided[..done])
    invariant accepts_soundly(old db, db)

    prove found.is_saved(old db) and not decided[..done].any(it => it.id == found.id)
    status: Status = if found.is_drafted { :accepted } else { :declined }
    settle(edit db, chair, found, status, was_warned_of_gap: true)
  }
}

// Returns the plan, and the proposals that it decides on.
fn make_plan(db: State, chair: Staff, declines_rest: Bool) -> (Plan, List<Found>) {
  claim if succeeds {
    result.0.declines_rest == declines_rest
      and result.0.is_right(db)
      and is_warning_right(result.0.drop, saved_call(db), announced_call(db, declines_rest))
  }

  all = access.all_proposals(db, chair)
  announced = all.map(it => if declines_rest and is_left_out(db, it) {
    Entry { ..it.entry(), status: :declined }
  } else {
    it.drafted_entry()
  })

  decided = to_decide(db, all, declines_rest)
  plan = Plan {
    declines_rest,
    accepted: decided.filter(it => it.is_drafted).map(it => it.version()),
    declined: decided.filter(it => not it.is_drafted).map(it => it.version()),
    drop: drop_between(db, all.map(it => it.entry()), announced),
  }

  (plan, decided)
}

fn drop_between(db: State, now: [Entry], announced: [Entry]) -> Drop? {
  spec wanted = saved_call(db).wanted
  claim is_warning_right(result, Call { wanted, entries: now }, Call { wanted, entries: announced })

  before = Forecast(topics.wanted(db), now).fillable()
  after = Forecast(topics.wanted(db), announced).fillable()
  if after < before { Drop { before, after } } else { none }
}

fn to_decide(db: State, all: [Found], declines_rest: Bool) -> List<Found> {
  proved require access.are_all_saved(all, db)
  claim result.all_distinct(it => it.id) and every found in result { found.is_saved(db) }
  claim every id: Text {
    result.any(it => it.id == id)
      == (is_in_draft(db, id) or (declines_rest and is_of_the_rest(db, id)))
  }

  all.filter(it => it.is_drafted or (declines_rest and is_left_out(db, it)))
}

fn is_left_out(db: State, found: Found) -> Bool {
  found.proposal.status is :pending
    and not found.is_speaker_disabled
    and not db.has_talk(found.speaker_id)
    and not db.draft.has(found.speaker_id)
}

fn speakers_of(decided: [Found]) -> Set<Text> { Set.of(decided.map(it => it.speaker_id)) }

fn NamedTalk.new(db: State, found: Found) -> NamedTalk {
  NamedTalk {
    id: found.id,
    title: found.proposal.title,
    speaker: account.name_of(db, found.speaker_id),
    topic: topics.name_of(db, found.proposal.topic_id),
  }
}
