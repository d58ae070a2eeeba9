// The buttons with which the chairs draft a proposal and decide on it.
import calls
import widgets/dialog
import ../../src/decisions
import ../../src/drafting
import ../../src/proposals { Version }
import ../../src/review { Dossier, Listing }
import ../../src/rows { Status }
import ./outlooks { effect_of_accepting, has_place }

// The proposal as this chair sees it, which the server compares with what's saved.
pub fn version_of(listing: Listing) -> Version {
  Version { id: listing.id, revision: listing.revision }
}

pub view DraftButton(listing: Listing, is_small: Bool = false) {
  live decision = calls.deciding_on(version_of(listing))

  action draft() {
    skip if running

    warns_of_gap = listing.outlook is :wasteful
    detail = "This speaker is needed on another topic. Drafting this leaves a gap: one more opening that nobody can fill."
    if not warns_of_gap
        or await dialog.confirm("Draft “{listing.title}”?", detail: detail, accept: "Draft it") {
      await Server.drafting.add(@decision.seen, warns_of_gap)
    }
  }

  if listing.outlook is :drafted {
    <button
      aria-label="Take out {listing.title}"
      on.click={await Server.drafting.take_out(listing.id)}
      class.small={is_small}
    >
      "Take out"
    </button>
  } else if has_place(listing.outlook) {
    <button aria-label="Draft {listing.title}" on.click={draft()} class.small={is_small}>
      "Draft"
    </button>
  }
}

pub view DecisionButtons(dossier: Dossier) {
  live proposal = dossier.proposal
  live listing = dossier.listing
  live decision = calls.deciding_on(@proposal)
  live leaves_gap = @listing.outlook is :wasteful or dossier.outlook_without_draft is :wasteful

  action decide(status: Status, verb: Text, effect: Text) {
    skip if running

    warns_of_gap = @leaves_gap
    detail = "{effect} We'll email {@listing.speaker}."
    if await dialog.confirm("{verb} “{@listing.title}”?", detail: detail, accept: "{verb} it") {
      await Server.decisions.decide(@decision.seen, status, warns_of_gap)
    }
  }

  <div class="row">
    <DraftButton listing={@listing}/>
    if has_place(@listing.outlook) {
      <button
        class.primary={not @leaves_gap}
        on.click={decide(
          :accepted,
          "Accept",
          effect_of_accepting(@listing.outlook, dossier.outlook_without_draft),
        )}
      >
        "Accept"
      </button>
    }
    if @proposal.status is :pending {
      <button
        on.click={decide(:declined, "Decline", "It will stop counting toward {@listing.topic}.")}
      >
        "Decline"
      </button>
    } else {
      <button on.click={decide(:pending, "Reopen", "It will go back to waiting for a decision.")}>
        "Undo this decision"
      </button>
    }
  </div>
}
