// Where the chairs say what they're looking for.
import icons { Icon }
import ../../src/topics { ListedTopic }
import ./layout { Shell }
import ./topic_forms { NewTopicDialog }

view SetupScreen() at "/setup" in Shell {
  live listed = await Server.topics.list()

  <title>"Setup"</title>
  <h1>"Set up the call"</h1>
  <Topics listed={@listed}/>
}

view Topics(listed: List<ListedTopic>) {
  live wanted = listed.sum(it => it.topic.wanted)
  var is_adding = false

  <section>
    <header>
      <hgroup><h2>"Topics"</h2><p>"{@wanted.with_noun("talk", "talks")} wanted in all"</p></hgroup>
      <button class="primary" on.click={@is_adding = true}>
        <Icon name={icons.plus}/>"Add a topic"
      </button>
    </header>
    if listed.is_empty() {
      <p class="empty">"Add your first topic, and the call is open."</p>
    }
    <ul class="list topics">
      for one in listed { <TopicRow listed={one}/> }
    </ul>
    if @is_adding { <NewTopicDialog on.close={@is_adding = false}/> }
  </section>
}

view TopicRow(listed: ListedTopic) {
  live topic = listed.topic

  <li>
    <div><strong>{@topic.name}</strong><small>{@topic.brief}</small></div>
    <span class="badge">{@topic.wanted.with_noun("talk", "talks")}</span>
  </li>
}
