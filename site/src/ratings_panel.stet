// The chairs' ratings of one proposal, and the form for one's own.
import calls
import editing { Draft }
import widgets/toasts
import ../../src/ratings { Opinion, Ratings, Reading, ShownRating }
import ./layout { LongField }

table score_label(score: Int) -> Str {
  1    => "No"
  2    => "Weak"
  3    => "Maybe"
  4    => "Good"
  else => "Must have"
}

pub view RatingsPanel(reading: Reading, given: Ratings) {
  <section class="stack ratings">
    <h2>"What the chairs think"</h2>
    if given.may_rate {
      <RatingList all={given.all}/>
      <RatingForm reading={reading} mine={given.mine}/>
    } else {
      <p class="muted">"You can't rate your own proposal or see its ratings."</p>
    }
  </section>
}

view RatingList(all: List<ShownRating>) {
  if all.is_empty() { <p class="muted">"Nobody has rated this yet."</p> }
  <ul class="list">
    for rating in all {
      <li>
        <div>
          <strong>{rating.chair}</strong>
          <p class="prose">{rating.opinion.note}</p>
          if rating.is_outdated { <small>"The proposal has been edited since."</small> }
        </div>
        <span class="badge">"{rating.opinion.score} · {score_label(rating.opinion.score)}"</span>
      </li>
    }
  </ul>
}

view RatingForm(reading: Reading, mine: Opinion?) {
  live decision = calls.deciding_on(reading)
  var typed = Draft.of(mine).preset((edit new) => new.switch(true))

  <form
    edits={edit @typed}
    key={reading.id}
    on.submit={
      await Server.ratings.rate(@decision.seen, form)
      toasts.show("Your rating is saved.", kind: :success)
    }
  >
    <fieldset>
      <legend>"Your rating"</legend>
      <div class="row">
        for score in 1..=5 {
          <label class="choice">
            <input type="radio" value={score} checked={edit @typed.score}/>
            "{score} · {score_label(score)}"
          </label>
        }
      </div>
    </fieldset>
    <LongField label="A note for all the chairs" value={edit @typed.note}/>
    <div><button>"Save rating"</button></div>
  </form>
}
