// How a proposal's outlook is put to the chairs, and the buttons with which they draft and decide.
import calls
import widgets/dialog
import ../../src/decisions
import ../../src/drafting
import ../../src/forecast { Outlook }
import ../../src/proposals { Version }
import ../../src/review { Dossier, Summary }
import ../../src/rows { Status }

pub table label(outlook: Outlook) -> Str {
  :suggested        => "Suggested"
  :fits             => "Also fits"
  :wasteful         => "Leaves a gap"
  :topic_full       => "Topic full"
  :set_aside        => "Set aside"
  :speaker_disabled => "Speaker disabled"
  :drafted          => "In the draft"
  :accepted         => "Accepted"
  :declined         => "Declined"
}

table meaning(outlook: Outlook) -> Str {
  :suggested        => "This is in the suggested program, which fills as many openings as any could."
  :fits             => "This isn't in the suggested program, but one that has it can be just as full."
  :wasteful         => "This speaker is needed on another topic. Accepting this leaves one more opening that nobody can fill."
  :topic_full       => "This topic already has all the talks that it wants."
  :set_aside        => "This speaker already has an accepted talk, and can give only one."
  :speaker_disabled => "This speaker's account is disabled. Until it's enabled, this doesn't count toward its topic and can't be accepted."
  :drafted          => "This talk will be accepted when the draft is announced. Until then, only chairs can tell."
  :accepted         => "This talk is in the program."
  :declined         => "This no longer counts toward its topic."
}

pub table explanation(outlook: Outlook, without_draft: Outlook) -> Str {
  :set_aside  | :set_aside  => meaning(outlook)
  :set_aside  | _           => "This speaker has another talk in the draft, and can give only one. To draft or accept this, take that one out."
  :topic_full | :topic_full => meaning(outlook)
  :topic_full | _           => "The draft fills this topic. To draft or accept this, take one of its talks out."
  _           | _           => meaning(outlook)
}

table effect_of_accepting(outlook: Outlook, without_draft: Outlook) -> Str {
  :wasteful | _         => meaning(outlook)
  _         | :wasteful => "Without the draft, this speaker is needed on another topic. Accepting this now leaves a gap, and lowers the public number that could be filled."
  :drafted  | _         => "This won't wait for the rest of the draft to be announced."
  _         | _         => meaning(outlook)
}

table tone(outlook: Outlook) -> Literal {
  :suggested                     => "primary"
  :wasteful                      => "warning"
  :drafted                       => "hue-3"  // teal
  :accepted                      => "success"
  :declined or :speaker_disabled => "danger"
  :fits                          => ""
  else                           => "muted"
}

// A decided proposal's outlook is its decision, so a disabled speaker takes a second badge.
pub fn marks(summary: Summary) -> List<Outlook> {
  if summary.is_speaker_disabled and summary.outlook is not :speaker_disabled {
    [summary.outlook, :speaker_disabled]
  } else {
    [summary.outlook]
  }
}

pub view OutlookBadges(summary: Summary) {
  <span class="badges">
    for mark in marks(summary) { <Badge outlook={mark}/> }
    if summary.is_edited_since_drafted { <span class="badge warning">"Edited since drafted"</span> }
  </span>
}

view Badge(outlook: Outlook) {
  <span class="badge {tone(outlook)}">{label(outlook)}</span>
}

pub view DraftButton(summary: Summary, is_small: Bool = false) {
  live decision = calls.deciding_on(Version { id: summary.id, revision: summary.revision })

  action draft() {
    skip if running

    warns_of_gap = summary.outlook is :wasteful
    detail = "This speaker is needed on another topic. Drafting this leaves a gap: one more opening that nobody can fill."
    if not warns_of_gap
        or await dialog.confirm("Draft “{summary.title}”?", detail: detail, accept: "Draft it") {
      await Server.drafting.add(@decision.seen, warns_of_gap)
    }
  }

  if summary.outlook is :drafted {
    <button
      aria-label="Take out {summary.title}"
      on.click={await Server.drafting.take_out(summary.id)}
      class.small={is_small}
    >
      "Take out"
    </button>
  } else if summary.outlook is :suggested | :fits | :wasteful {
    <button aria-label="Draft {summary.title}" on.click={draft()} class.small={is_small}>
      "Draft"
    </button>
  }
}

pub view DecisionButtons(dossier: Dossier) {
  live proposal = dossier.proposal
  live summary = dossier.summary
  live decision = calls.deciding_on(@proposal)
  live leaves_gap = @summary.outlook is :wasteful or dossier.outlook_without_draft is :wasteful

  action decide(status: Status, verb: Text, effect: Text) {
    skip if running

    warns_of_gap = @leaves_gap
    detail = "{effect} We'll email {@summary.speaker}."
    if await dialog.confirm("{verb} “{@summary.title}”?", detail: detail, accept: "{verb} it") {
      await Server.decisions.decide(@decision.seen, status, warns_of_gap)
    }
  }

  <div class="row">
    <DraftButton summary={@summary}/>
    if @summary.outlook is :suggested | :fits | :wasteful | :drafted {
      <button
        class.primary={not @leaves_gap}
        on.click={decide(
          :accepted,
          "Accept",
          effect_of_accepting(@summary.outlook, dossier.outlook_without_draft),
        )}
      >
        "Accept"
      </button>
    }
    if @proposal.status is :pending {
      <button
        on.click={decide(:declined, "Decline", "It will stop counting toward {@summary.topic}.")}
      >
        "Decline"
      </button>
    } else {
      <button on.click={decide(:pending, "Reopen", "It will go back to waiting for a decision.")}>
        "Undo this decision"
      </button>
    }
  </div>
}
