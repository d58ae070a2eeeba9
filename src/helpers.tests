// What people do and see in a scene, for any test to use. Their accounts come from account.tests
// and people.tests.
import calls { Edit, ExportCall, Seen }
import test_tabs { css }
import server/scenarios { Checkpoint, TestClient, anonymous, wait }
import ./board
import ./conference { ConferenceDetails }
import ./decisions
import ./drafting
import ./profiles { Profile }
import ./proposals { Pitch, Version }
import ./ratings { Opinion, Reading }
import ./review
import ./rows { Paragraph, Score, Status, Title, TopicName, Wanted }
import ./topics { TopicDetails }

// ## Setting up

pub fn add_topic(chair: TestClient, name: TopicName, wanted: Wanted) -> Text {
  chair.send(Server.topics.add(TopicDetails { name, brief: "", wanted }))
}

pub fn set_wanted(chair: TestClient, topic_id: Str, wanted: Wanted) {
  saved = chair.send(Server.topics.list()).first_where(it => it.id == topic_id)?.topic else never
  _ = chair.send(Server.topics.update(topic_id, Edit.of(saved, TopicDetails { ..saved, wanted })))
}

pub fn set_deadline(chair: TestClient, deadline: Moment?) {
  saved = chair.send(Server.conference.details())
  _ = chair.send(Server.conference.update(Edit.of(saved, ConferenceDetails { ..saved, deadline })))
}

// ## What a speaker does

pub fn set_profile(speaker: TestClient, profile: Profile) {
  _ = speaker.send(Server.profiles.update(Edit.of(speaker.send(Server.profiles.mine()), profile)))
}

pub fn pitch(topic_id: Str, title: Str) -> Pitch {
  Pitch { topic_id, title: Title.of(title) else never, abstract: "What I learned the hard way." }
}

pub fn propose(speaker: TestClient, topic_id: Str, title: Str) -> Text {
  speaker.send(Server.proposals.submit(pitch(topic_id, title)))
}

pub fn change_to(speaker: TestClient, id: Str, new_pitch: Pitch) {
  saved = speaker.send(Server.proposals.one(id))
  _ = speaker.send(Server.proposals.reword(id, Edit.of(saved.pitch, new_pitch)))
}

pub fn take_back(speaker: TestClient, id: Str) {
  speaker.send(Server.proposals.withdraw(Seen.of(speaker.send(Server.proposals.one(id)))))
}

// ## What a chair does

// These read the proposal as it is now, and return a call, so that a test can send it later.

pub fn deciding(
  speaker: TestClient,
  id: Str,
  status: Status,
  was_warned: Bool = false,
) -> ExportCall<()> {
  Server.decisions.decide(Seen.of(speaker.send(Server.proposals.one(id))), status, was_warned)
}

pub fn drafting_of(chair: TestClient, id: Str, was_warned: Bool = false) -> ExportCall<()> {
  revision = chair.send(Server.review.dossier(id)).listing.revision
  Server.drafting.add(Seen.of(Version { id, revision }), was_warned)
}

// It's for this chair's first rating of the proposal.
pub fn rating(
  chair: TestClient,
  id: Str,
  score: Score,
  note: Paragraph = "",
) -> ExportCall<Opinion?> {
  reading = Reading { id, pitch: chair.send(Server.review.dossier(id)).proposal.pitch }
  Server.ratings.rate(Seen.of(reading), Edit.of(none, some(Opinion { score, note })))
}

// ## What they see

// How many openings the public page says could be filled, and which topics it calls short.
pub fn advertised() -> (Int, List<Text>) {
  shown = anonymous().send(Server.board.show())
  (shown.totals.fillable, shown.topics.filter(it => it.need.is_short).map(it => it.name))
}

pub fn public_number() -> Int { advertised().0 }

// The badges on Review, with the oldest proposal first if none is rated.
pub fn badges(chair: TestClient) -> List<Text> { chair.open_tab("/review").texts(css("td .badge")) }

// How many mails each of these people has had, once any that's queued has gone.
pub fn mails_to(names: [Str], since: Checkpoint) -> List<Int> {
  wait(1m)
  names.map(name => Int(since.outgoing_calls("MAIL {name}@example.com").size))
}
