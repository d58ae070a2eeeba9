// A speaker's own proposals.
import calls
import icons { Icon }
import widgets/dialog
import ../../share/limits { max_proposals }
import ../../src/board { Board }
import ../../src/proposals { ListedProposal }
import ./layout { Shell }
import ../../src/profiles

view ProposalsScreen() at "/proposals" in Shell {
  live mine = await Server.proposals.mine()
  live board = await Server.board.show()
  live profile = await Server.profiles.mine()
  live places_left = max_proposals - @mine.size
  live talk = @mine.first_where(it => it.proposal.status is :accepted)

  <title>"Your proposals"</title>
  <hgroup>
    <h1>"Your proposals"</h1>
    <p>"You can have up to three, and the chairs will accept one at most."</p>
  </hgroup>
  if @talk is some(talk) {
    <p class="alert success">
      "You're speaking! The chairs have accepted “{talk.proposal.pitch.title}”."
    </p>
  } else if not @board.is_open {
    <p class="alert">"The call has closed, so proposals can't be added or edited."</p>
  }
  <ul class="cards">
    for listed in @mine key listed.proposal.id {
      <ProposalCard
        listed={listed}
        has_talk={@talk is not none}
        is_wanted={@board.topics.any(it => it.id == listed.proposal.pitch.topic_id)}
      />
    }
    if @board.is_open and @talk is none and @places_left > 0 {
      <FreePlace board={@board} places_left={@places_left}/>
    }
  </ul>
  if @profile.biography.is_blank() {
    <p class="muted">
      "It helps the chairs to know who you are. "
      <a href="/account">"Add a few lines about yourself"</a>
    </p>
  }
}

view ProposalCard(listed: ListedProposal, has_talk: Bool, is_wanted: Bool) {
  live proposal = listed.proposal
  live title = @proposal.pitch.title
  live decision = calls.deciding_on(@proposal)

  action withdraw() {
    skip if running

    detail = if @proposal.status is :accepted {
      "You'll give up your place in the program, and we'll tell the chairs."
    } else {
      "It will be deleted, and the chairs will no longer see it."
    }

    if await dialog.confirm(
      "Withdraw “{@title}”?",
      detail: detail,
      accept: "Withdraw it",
      is_destructive: true,
    ) {
      await Server.proposals.withdraw(@decision.seen)
    }
  }

  <li class="card proposal">
    <div class="row standing">
      <p class="eyebrow">{listed.topic}</p>
      match @proposal.status {
        :accepted => <span class="badge end success">"Accepted"</span>
        :declined => <span class="badge end danger">"Declined"</span>
        :pending if has_talk => <span class="badge end">"Set aside"</span>
        :pending => <span class="badge end">"Waiting"</span>
      }
    </div>
    <div class="stack">
      <h2>{@title}</h2>
      if not is_wanted {
        <p class="alert warning">"The chairs no longer want talks on this topic."</p>
      }
      <p class="prose muted">{@proposal.pitch.abstract}</p>
    </div>
    <footer class="row">
      if listed.may_edit {
        <a class="button" href="/proposals/{@proposal.id}/edit" aria-label="Edit {@title}">
          "Edit"
        </a>
      }
      <button class="ghost" aria-label="Withdraw {@title}" on.click={withdraw()}>"Withdraw"</button>
    </footer>
  </li>
}

view FreePlace(board: Board, places_left: Int) {
  live neediest = board.topics.filter(it => it.need.is_short).max_by(it => it.need.room)

  <li class="card free-place">
    <p>"You have room for {places_left.with_noun("more proposal", "more proposals")}."</p>
    <a class="button primary" href="/proposals/new"><Icon name={icons.plus}/>"Propose a talk"</a>
    if @neediest is some(topic) {
      <small class="muted">"Most needed: {topic.name}"</small>
    }
  </li>
}
