// Announcing the draft, once the chair has confirmed a summary of what that will do.
import calls { Seen }
import widgets/dialog
import widgets/toasts
import ../../src/announcing { NamedTalk, Summary }

pub view AnnounceForm() {
  var declines_rest = false

  // This doesn't follow changes, so that what a chair confirms is what they were reading.
  var summary: Summary? = none
  var refusal: Text? = none

  fn look() {
    @summary = await Server.announcing.preview(@declines_rest)
    @refusal = none
  }

  fn announce(shown: Summary) {
    // allow(unchecked-edit): nothing refreshes a summary, unless the chair asks to look again.
    await Server.announcing.announce(Seen.of(shown.plan)) catch error {
      if error.code != "changed_elsewhere" { fail error }
      @refusal = error.message
      return
    }

    (@summary, @declines_rest) = (none, false)
    toasts.show(
      "Announced. We'll email {shown.mailed.with_noun("speaker", "speakers")}.",
      kind: :success,
    )
  }

  <div class="row end">
    <label>
      <input type="checkbox" checked={edit @declines_rest} data-never-store=""/>"Decline the rest"
    </label>
    <button class="primary" on.click={await look()}>"Announce"</button>
  </div>
  if @summary is some(shown) {
    <dialog.Dialog aria-label="Announce" on.close={@summary = none}>
      <div class="stack">
        // With the focus on a button, a long summary would open scrolled past its warnings.
        <h2 tabindex="-1" autofocus>"Announce these decisions?"</h2>
        if @refusal is some(why) {
          <p class="alert danger" role="alert">{why}</p>
          <footer class="row">
            <button on.click={@summary = none}>"Cancel"</button>
            <button autofocus on.click={await look()}>"Look again"</button>
          </footer>
        } else {
          <Effects summary={shown}/>
          <footer class="row">
            <button on.click={@summary = none}>"Cancel"</button>
            <button class="primary" disabled={shown.mailed == 0} on.click={await announce(shown)}>
              "Announce now"
            </button>
          </footer>
        }
      </div>
    </dialog.Dialog>
  }
}

view Effects(summary: Summary) {
  if summary.mailed == 0 {
    <p>"There's nothing to announce."</p>
    return
  }

  <ul class="effects">
    <li>"{summary.accepted.size.with_noun("talk", "talks")} will be accepted."</li>
    <li>"{summary.plan.declined.size.with_noun("proposal", "proposals")} will be declined."</li>
    <li>"{summary.mailed.with_noun("speaker", "speakers")} will be mailed."</li>
  </ul>
  if summary.plan.drop is some(drop) {
    <p class="alert warning">
      "The public number that could be filled will drop from {drop.before} to {drop.after}."
    </p>
  }
  <Talks heading="Edited since drafted, and to be declined" talks={summary.edited}/>
  <Talks heading="To be accepted" talks={summary.accepted}/>
}

view Talks(heading: Str, talks: List<NamedTalk>) {
  if talks.is_empty() { return }

  <div>
    <h3>{heading}</h3>
    <ul class="list">
      for talk in talks {
        <li><div>{talk.title}<small>"{talk.speaker} · {talk.topic}"</small></div></li>
      }
    </ul>
  </div>
}
