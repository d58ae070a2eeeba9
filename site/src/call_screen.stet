// The public page, which shows the topics that more proposals would help.
import icons { Icon }
import locale
import widgets/relative_time { RelativeTime }
import ../../src/board { AdvertisedTopic, Board }
import ./layout { Shell }
import ./seats { ProgramSeats }
import ../../src/account

view CallScreen() at "/" in Shell {
  live board = await Server.board.show()
  live short = @board.topics.filter(it => it.need.is_short).sorted_by(it => -it.need.room)
  live covered = @board.topics.filter(it => not it.need.is_short)

  <title>{@board.conference.name}</title>
  <Hero board={@board}/>
  if @board.topics.is_empty() {
    <NoTopics/>
  } else {
    <ShortTopics topics={@short} is_open={@board.is_open}/>
    if not @covered.is_empty() {
      <CoveredTopics topics={@covered} is_open={@board.is_open}/>
    }
  }
  <HowWeCount/>
}

view Hero(board: Board) {
  live conference = board.conference

  <div class="hero">
    <div class="stack">
      <p class="eyebrow">"Call for talks"</p>
      <h1>{@conference.name}</h1>
      if not @conference.welcome.is_blank() { <p class="lead prose">{@conference.welcome}</p> }
      <div class="facts">
        if not @conference.venue.is_blank() {
          <p><Icon name={icons.map_pin}/>{@conference.venue}</p>
        }
        if @conference.deadline is some(deadline) {
          <p class="deadline">
            <Icon name={icons.clock}/>
            if board.is_open {
              <span>
                "Closes "
                <RelativeTime at={deadline}/>
                ", on {locale.date_time(deadline)} your time"
              </span>
            } else {
              <strong>"The call closed on {locale.date_time(deadline)}"</strong>
            }
          </p>
        }
      </div>
    </div>
    if board.totals.wanted > 0 { <ProgramSeats totals={board.totals}/> }
  </div>
}

view NoTopics() {
  live me = Server.account.me()

  <div class="empty">
    <p>"The chairs haven't listed any topics yet."</p>
    if @me is some(some(user)) and user.is_chair {
      <a class="button primary" href="/setup">"Set up the call"</a>
    }
  </div>
}

view ShortTopics(topics: List<AdvertisedTopic>, is_open: Bool) {
  <section class="short">
    <hgroup>
      <h2>"Still missing"</h2>
      if topics.is_empty() {
        <p>"Nothing, for now. There's a speaker for every opening."</p>
      } else {
        <p>"One more speaker on any of these topics would fill another opening."</p>
      }
    </hgroup>
    <ul class="cards">
      for topic in topics {
        <li class="card">
          <p class="room">
            "Room for "
            <b>"{topic.need.room}"</b> if topic.need.room == 1 {
              " more speaker"
            } else {
              " more speakers"
            }
          </p>
          <h3>{topic.name}</h3>
          <p class="brief">{topic.brief}</p>
          <footer>
            <small class="muted">{tally(topic)}</small>
            if is_open {
              <a
                class="button primary"
                href="/proposals/new?topic={topic.id}"
                aria-label="Propose a talk on {topic.name}"
              >
                "Propose a talk"
              </a>
            }
          </footer>
        </li>
      }
    </ul>
  </section>
}

view CoveredTopics(topics: List<AdvertisedTopic>, is_open: Bool) {
  <section class="covered">
    <hgroup>
      <h2>"Already covered"</h2>
      <p>"These have enough speakers, so a new proposal would compete for a place."</p>
    </hgroup>
    <ul class="list">
      for topic in topics {
        <li>
          <div><h3>{topic.name}</h3><small>{tally(topic)}</small></div>
          if topic.need.accepted == topic.need.wanted {
            <span class="badge">"All chosen"</span>
          } else if is_open {
            <a href="/proposals/new?topic={topic.id}" aria-label="Propose a talk on {topic.name}">
              "Propose a talk"
            </a>
          }
        </li>
      }
    </ul>
  </section>
}

fn tally(topic: AdvertisedTopic) -> Text {
  need = topic.need
  accepted: Text = if need.accepted > 0 { " · {need.accepted} accepted" } else { "" }
  "{need.wanted} wanted{accepted} · {need.speakers.with_noun("speaker", "speakers")} waiting"
}

view HowWeCount() {
  <section>
    <h2>"How we count"</h2>
    <div class="columns explanation">
      <div>
        <h3>"Three ideas, one talk"</h3>
        <p>
          "You can send up to three proposals, but you'll give one talk at most. So you count once, however many you send."
        </p>
      </div>
      <div>
        <h3>"A busy topic can be short"</h3>
        <p>
          "If its speakers are needed elsewhere, you'd free one of them to go. Topics can share a gap in this way, so their numbers may add up to more than are missing."
        </p>
      </div>
      <div>
        <h3>"Your ideas stay private"</h3>
        <p>
          "Only you and the chairs can read your proposals. This page shows just the counts, and follows them as they change."
        </p>
      </div>
    </div>
  </section>
}
