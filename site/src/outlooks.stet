// How a proposal's outlook is put to the chairs, and the buttons with which they decide.
import calls
import widgets/dialog
import ../../src/decisions
import ../../src/forecast { Outlook }
import ../../src/proposals { Submission }
import ../../src/review { Summary }
import ../../src/rows { Status }

pub table label(outlook: Outlook) -> Str {
  :suggested        => "Suggested"
  :fits             => "Also fits"
  :wasteful         => "Leaves a gap"
  :topic_full       => "Topic full"
  :set_aside        => "Set aside"
  :speaker_disabled => "Speaker disabled"
  :drafted          => "In the draft"
  :accepted         => "Accepted"
  :declined         => "Declined"
}

pub table explanation(outlook: Outlook) -> Str {
  :suggested        => "This is in the suggested program, which fills as many openings as any could."
  :fits             => "This isn't in the suggested program, but one that has it can be just as full."
  :wasteful         => "This speaker is needed on another topic. Accepting this leaves one more opening that nobody can fill."
  :topic_full       => "This topic already has all the talks that it wants."
  :set_aside        => "This speaker already has an accepted talk, and can give only one."
  :speaker_disabled => "This speaker's account is disabled. Until it's enabled, this doesn't count toward its topic and can't be accepted."
  :drafted          => "This talk will be accepted when the draft is announced. Until then, only chairs can tell."
  :accepted         => "This talk is in the program."
  :declined         => "This no longer counts toward its topic."
}

table tone(outlook: Outlook) -> Literal {
  :suggested                     => "primary"
  :wasteful                      => "warning"
  :drafted                       => "hue-2"
  :accepted                      => "success"
  :declined or :speaker_disabled => "danger"
  :fits                          => ""
  else                           => "muted"
}

// A decided proposal's outlook is its decision, so a disabled speaker takes a second badge.
pub view OutlookBadges(summary: Summary) {
  <span class="badges">
    <Badge outlook={summary.outlook}/>
    if summary.is_speaker_disabled and summary.outlook is not :speaker_disabled {
      <Badge outlook={:speaker_disabled}/>
    }
    if summary.is_edited_since_drafted { <span class="badge warning">"Edited since drafted"</span> }
  </span>
}

view Badge(outlook: Outlook) {
  <span class="badge {tone(outlook)}">{label(outlook)}</span>
}

pub view DecisionButtons(proposal: Submission, summary: Summary) {
  live decision = calls.deciding_on(proposal)

  action decide(status: Status, verb: Text, effect: Text) {
    skip if running

    warns_of_gap = summary.outlook is :wasteful
    detail = "{effect} We'll email {summary.speaker}."
    if await dialog.confirm("{verb} “{summary.title}”?", detail: detail, accept: "{verb} it") {
      await Server.decisions.decide(@decision.seen, status, warns_of_gap)
    }
  }

  <div class="row">
    if summary.outlook is :suggested | :fits | :wasteful {
      <button
        class.primary={summary.outlook is not :wasteful}
        on.click={decide(:accepted, "Accept", explanation(summary.outlook))}
      >
        "Accept"
      </button>
    }
    if proposal.status is :pending {
      <button
        on.click={decide(:declined, "Decline", "It will stop counting toward {summary.topic}.")}
      >
        "Decline"
      </button>
    } else {
      <button on.click={decide(:pending, "Reopen", "It will go back to waiting for a decision.")}>
        "Undo this decision"
      </button>
    }
  </div>
}
