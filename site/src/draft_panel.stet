// What Program lets a chair do to the draft as a whole.
import calls
import widgets/dialog
import ../../src/drafting
import ../../src/program { Program }
import ./announce_form { AnnounceForm }
import ./decision_buttons { version_of }

pub view DraftPanel(program: Program) {
  live oldest_first = program.proposals.sorted_by(it => it.id[..])
  live drafted = @oldest_first.filter(it => it.outlook is :drafted).map(it => it.id)
  live suggested = @oldest_first.filter(it => it.outlook is :suggested).map(version_of)
  live emptying = calls.deciding_on(@drafted)
  live filling = calls.deciding_on(@suggested)
  live public_number = program.board.totals.fillable

  action empty() {
    skip if running

    detail = "Every chair shares it. Its talks will go on waiting, and nobody is mailed."
    if await dialog.confirm(
      "Empty the draft?",
      detail: detail,
      accept: "Empty it",
      is_destructive: true,
    ) {
      await Server.drafting.empty(@emptying.seen)
    }
  }

  <div class="card stack draft">
    <hgroup>
      <h2>"The draft"</h2>
      <p>
        if @drafted.is_empty() {
          "It's empty."
        } else {
          "It has {@drafted.size.with_noun("talk", "talks")}."
        }
        " Only chairs can see it until it's announced."
      </p>
    </hgroup>
    if @public_number != program.fillable_with_draft {
      <p class="alert warning">
        "With the draft, {program.fillable_with_draft} could be filled. The public number is {@public_number}."
      </p>
    }
    <div class="row">
      <button
        disabled={@suggested.is_empty()}
        on.click={await Server.drafting.add_suggested(@filling.seen)}
      >
        "Draft the suggested talks"
      </button>
      <button class="ghost" disabled={@drafted.is_empty()} on.click={empty()}>
        "Empty the draft"
      </button>
      <AnnounceForm/>
    </div>
  </div>
}
