// Where the chairs say what they're looking for.
import calls
import editing { Draft }
import icons { Icon }
import widgets/dialog
import widgets/toasts
import ../../src/conference { ConferenceDetails }
import ../../src/topics { ListedTopic }
import ./layout { Field, LongField, Shell }
import ./topic_forms { EditTopicDialog, NewTopicDialog }

view SetupScreen() at "/setup" in Shell {
  live details = await Server.conference.details()
  live listed = await Server.topics.list()

  <title>"Setup"</title>
  <h1>"Set up the call"</h1>
  <div class="columns">
    <Topics listed={@listed}/>
    <ConferenceForm details={@details}/>
  </div>
}

view ConferenceForm(details: ConferenceDetails) {
  var typed = Draft.of(details)

  <section>
    <hgroup><h2>"The conference"</h2><p>"This heads the public page."</p></hgroup>
    <form
      edits={edit @typed}
      key="conference"
      on.submit={
        await Server.conference.update(form)
        toasts.show("The details are saved.", kind: :success)
      }
    >
      <Field label="Name" value={edit @typed.name} required/>
      <Field label="Where and when" placeholder="Lisbon, 14–15 June" value={edit @typed.venue}/>
      <LongField label="A word to speakers" rows="4" value={edit @typed.welcome}/>
      <Field
        label="Deadline"
        hint="This is in your time zone. Leave it blank to keep the call open."
        type="datetime-local"
        value={edit @typed.deadline}
      />
      <footer><button>"Save details"</button></footer>
    </form>
  </section>
}

view Topics(listed: List<ListedTopic>) {
  live wanted = listed.sum(it => it.topic.wanted)
  var is_adding = false

  <section class="wide">
    <header>
      <hgroup><h2>"Topics"</h2><p>"{@wanted.with_noun("talk", "talks")} wanted in all"</p></hgroup>
      <button class="primary" on.click={@is_adding = true}>
        <Icon name={icons.plus}/>"Add a topic"
      </button>
    </header>
    if listed.is_empty() {
      <p class="empty">"Add your first topic, and the call is open."</p>
    }
    <ul class="list topics">
      for one in listed { <TopicRow listed={one}/> }
    </ul>
    if @is_adding { <NewTopicDialog on.close={@is_adding = false}/> }
  </section>
}

view TopicRow(listed: ListedTopic) {
  live topic = listed.topic
  live decision = calls.deciding_on(listed)
  var is_editing = false

  action remove() {
    skip if running

    if await dialog.confirm("Remove {@topic.name}?", accept: "Remove it", is_destructive: true) {
      await Server.topics.remove(@decision.seen)
    }
  }

  <li>
    <div><strong>{@topic.name}</strong><small>{@topic.brief}</small></div>
    <span class="badge">{@topic.wanted.with_noun("talk", "talks")}</span>
    <button class="ghost icon" aria-label="Edit {@topic.name}" on.click={@is_editing = true}>
      <Icon name={icons.pencil}/>
    </button>
    <button class="ghost icon" aria-label="Remove {@topic.name}" on.click={remove()}>
      <Icon name={icons.trash}/>
    </button>
    if @is_editing {
      <EditTopicDialog listed={listed} on.close={@is_editing = false}/>
    }
  </li>
}
