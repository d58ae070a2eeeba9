// The screens on which a speaker writes a proposal, and edits one.
import drafts
import editing { Draft }
import router
import widgets/toasts
import ../../src/board { AdvertisedTopic }
import ../../src/proposals { Pitch }
import ./layout { Field, LongField, Shell }

view NewProposalScreen(topic: Text = "") at "/proposals/new" in Shell {
  live obstacle = await Server.proposals.why_not_submit()
  live board = await Server.board.show()
  var typed = Draft<Pitch>.blank().preset((edit new) => new.topic_id.set(topic))

  <title>"Propose a talk"</title>
  <hgroup><h1>"Propose a talk"</h1><p>"Only you and the chairs can read it."</p></hgroup>
  if @obstacle is some(reason) { <p class="alert warning">{reason}</p> }
  <form
    edits={edit @typed}
    key="new-proposal"
    on.submit={
      _ = await Server.proposals.submit(form)
      toasts.show("Thank you! The chairs have your proposal.", kind: :success)
      router.push("/proposals")
    }
  >
    // The page's own keeping of typing goes by the whole address, which differs for each topic.
    <drafts.Autosave name="new proposal"/>
    <PitchFields pitch={edit @typed} topics={@board.topics}>
      <button class="primary" disabled={@obstacle is not none}>"Submit proposal"</button>
      <button
        type="button"
        class="ghost"
        on.click={
          form.reset()
          router.push("/proposals")
        }
      >
        "Cancel"
      </button>
    </PitchFields>
  </form>
}

view EditProposalScreen(id: Text) at "/proposals/{id}/edit" in Shell {
  live proposal = await Server.proposals.one(id)
  live board = await Server.board.show()
  var typed = Draft.of(@proposal.pitch)

  <title>"Edit your proposal"</title>
  <h1>"Edit your proposal"</h1>
  <form
    edits={edit @typed}
    key={id}
    on.submit={
      await Server.proposals.reword(id, form)
      router.push("/proposals")
    }
  >
    <drafts.Autosave name="proposal {id}"/>
    <PitchFields pitch={edit @typed} topics={@board.topics}>
      <button class="primary">"Save"</button>
      <button
        type="button"
        class="ghost"
        on.click={
          form.reset()
          router.push("/proposals")
        }
      >
        "Cancel"
      </button>
    </PitchFields>
  </form>
}

// `children` has the form's buttons.
view PitchFields(edit pitch: Draft<Pitch>, topics: List<AdvertisedTopic>, children: view()) {
  live chosen = topics.first_where(it => it.id == @pitch.topic_id.text())

  <div class="columns">
    <fieldset class="choices">
      <legend>"Topic"</legend>
      if topics.is_empty() {
        <p class="muted">"The chairs haven't listed any topics yet."</p>
      }
      for topic in topics {
        <label class="choice">
          <input
            type="radio"
            value={topic.id}
            checked={edit @pitch.topic_id}
            aria-label={topic.name}
            aria-description={need_label(topic)}
          />
          {topic.name}
          <span class="badge" class.warning={topic.need.is_short}>{need_label(topic)}</span>
        </label>
      }
    </fieldset>
    <div class="wide stack">
      if @chosen is some(chosen) and not chosen.brief.is_blank() {
        <p class="alert">"From the chairs: {chosen.brief}"</p>
      }
      <Field label="Title" value={edit @pitch.title} required/>
      <LongField
        label="Abstract"
        hint="Say what it's about, who it's for and what they'll take home."
        class="abstract"
        value={edit @pitch.abstract}
        required
      />
      <div class="row">
        children()
        <small class="end muted">
          "{@pitch.abstract.text().char_count().with_commas()} of 3,000 characters"
        </small>
      </div>
    </div>
  </div>
}

fn need_label(topic: AdvertisedTopic) -> Text {
  if topic.need.is_short { return "Room for {topic.need.room}" }
  if topic.need.accepted == topic.need.wanted { "All chosen" } else { "Covered" }
}
