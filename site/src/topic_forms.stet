// The dialogs in which a chair describes a topic.
import editing { Draft }
import widgets/dialog
import ../../src/topics { ListedTopic, TopicDetails }
import ./layout { Field, LongField }

pub view NewTopicDialog(on.close) {
  var typed = Draft<TopicDetails>.blank()

  <dialog.Dialog aria-label="New topic" on.close={on.close()}>
    <form
      edits={edit @typed}
      key="new-topic"
      on.submit={
        _ = await Server.topics.add(form)
        on.close()
      }
    >
      <h2>"New topic"</h2>
      <TopicFields topic={edit @typed}/>
      <footer>
        <button type="button" on.click={on.close()}>"Cancel"</button>
        <button class="primary">"Add"</button>
      </footer>
    </form>
  </dialog.Dialog>
}

pub view EditTopicDialog(listed: ListedTopic, on.close) {
  var typed = Draft.of(listed.topic)

  <dialog.Dialog aria-label="Edit topic" on.close={on.close()}>
    <form
      edits={edit @typed}
      key={listed.id}
      on.submit={
        await Server.topics.update(listed.id, form)
        on.close()
      }
    >
      <h2>"Edit topic"</h2>
      <TopicFields topic={edit @typed}/>
      <footer>
        <button type="button" on.click={on.close()}>"Cancel"</button>
        <button class="primary">"Save"</button>
      </footer>
    </form>
  </dialog.Dialog>
}

view TopicFields(edit topic: Draft<TopicDetails>) {
  <Field label="Topic" value={edit @topic.name} required autofocus/>
  <Field label="Talks wanted" type="number" min="0" value={edit @topic.wanted} required/>
  <LongField label="What you're hoping to hear" rows="3" value={edit @topic.brief}/>
}
