// The program as it stands, with a suggested speaker in each opening that can have one.
import browser
import icons { Icon }
import ../../src/board { AdvertisedTopic, Totals }
import ../../src/program
import ../../src/review { Listing }
import ./decision_buttons { DraftButton }
import ./draft_panel { DraftPanel }
import ./layout { Shell }
import ./outlooks { OutlookBadges }
import ./seats { ProgramSeats }

view ProgramScreen() at "/program" in Shell {
  live shown = await Server.program.show()
  live board = @shown.board

  action download() {
    skip if running

    sheet = await Server.program.as_csv()
    Files.download(File([sheet], "accepted-talks.csv"))
  }

  <title>"Program"</title>
  <header>
    <hgroup>
      <h1>"Program"</h1>
      <p>
        "The accepted and drafted talks, and one way to fill as many of the other openings as can be."
      </p>
    </hgroup>
    <div class="download">
      <button disabled={@board.totals.accepted == 0} on.click={download()}>
        <Icon name={icons.download}/>"Download accepted talks"
      </button>
      <small class="muted hint">
        "Some text gains an apostrophe. Remove it before publishing."
      </small>
    </div>
  </header>
  if @board.topics.is_empty() {
    <p class="empty"><a href="/setup">"Add some topics to begin."</a></p>
  } else {
    <ProgramSeats
      totals={Totals { ..@board.totals, fillable: @shown.fillable_with_draft }}
      drafted={@shown.proposals.count(it => it.outlook is :drafted)}
    />
    <DraftPanel program={@shown}/>
  }
  <ul class="cards tracks">
    for topic in @board.topics {
      <Track topic={topic} proposals={@shown.proposals.filter(it => it.topic_id == topic.id)}/>
    }
  </ul>
}

view Track(topic: AdvertisedTopic, proposals: List<Listing>) {
  live drafted = proposals.filter(it => it.outlook is :drafted)
  live talks = proposals.filter(it => it.outlook is :accepted)
    + @drafted
    + proposals.filter(it => it.outlook is :suggested)
  live reserves = proposals.filter(it => it.outlook is :fits | :wasteful | :topic_full)
  live gaps = topic.need.wanted - @talks.size

  <li class="card">
    <div class="row">
      <h2>{topic.name}</h2>
      if topic.need.is_short { <span class="badge warning">"Short"</span> }
      <small class="end muted">"{topic.need.accepted} of {topic.need.wanted} accepted"</small>
    </div>
    <ul class="list talks">
      for talk in @talks { <TalkRow talk={talk}/> }
    </ul>
    if @gaps > 0 {
      <p class="gap">"{@gaps.with_noun("opening has", "openings have")} no speaker"</p>
    } else if topic.need.is_short {
      <small class="muted why-short">
        "It's short because one more speaker here would free one of these for another topic."
        if not @drafted.is_empty() { " That ignores the draft." }
      </small>
    }
    if not @reserves.is_empty() {
      <details>
        <summary>{@reserves.size.with_noun("other proposal", "other proposals")}</summary>
        <ul class="list">
          for talk in @reserves { <TalkRow talk={talk}/> }
        </ul>
      </details>
    }
  </li>
}

view TalkRow(talk: Listing) {
  <li>
    <div>
      <a href="/review/{talk.id}">{talk.title}</a>
      <small>
        {talk.speaker}
        if talk.rating is some(rating) { " · rated {rating.to_fixed(1)}" }
      </small>
    </div>
    <span class="standing">
      <OutlookBadges listing={talk}/><DraftButton listing={talk} is_small/>
    </span>
  </li>
}
