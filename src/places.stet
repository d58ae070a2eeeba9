// What's checked before a talk is given a place, whether by accepting it or by drafting it.
import calls
import ./access { Found }
import ./account
import ./forecast { Entry, Forecast }
import ./meaning { Call, saved_call }
import ./state { State }
import ./topics

pub fn check_has_place(db: State, speaker_id: Str, topic_id: Str) {
  name = account.name_of(db, speaker_id)
  if db.disabled.has(speaker_id) {
    fail calls.invalid("{name}'s account is disabled, so their talk can't be accepted.")
  }

  if db.has_talk(speaker_id) {
    fail calls.invalid("{name} already has an accepted talk, and can give only one.")
  }

  topic = db.topics.get(topic_id) else panic("a proposal's topic exists")
  if db.talks_on(topic_id) >= topic.wanted {
    fail calls.invalid("{topic.name} is full. Undo one of its talks, or ask for more in Setup.")
  }

  if db.draft.has(speaker_id) {
    fail calls.invalid("{name} has another talk in the draft, and can give only one.")
  }

  if db.talks_on(topic_id) + db.drafted_on(topic_id) >= topic.wanted {
    fail calls.invalid(
      "The draft fills {topic.name}. Take one of its talks out, or ask for more in Setup."
    )
  }
}

// A chair may choose to leave a gap, but not by accident, as when another chair has just accepted
// the only other speaker who could have filled it.
pub fn check_leaves_no_gap(db: State, entries: [Entry], found: Found, verb: Str) {
  spec call = Call { wanted: saved_call(db).wanted, entries }
  claim succeeds == call.would_fit(found.speaker_id, found.proposal.topic_id)

  // The forecast ignores a declined proposal, so it's given a waiting copy to judge.
  talk = Entry { ..found.entry(), status: :pending, is_speaker_disabled: false }
  forecast = Forecast(topics.wanted(db), entries + [talk])
  if forecast.prospect(talk) is not :fits {
    fail calls.invalid(
      "The program has changed, and this talk would now leave a gap. {verb} it again if you still want it."
    )
  }
}
