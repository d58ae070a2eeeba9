// One proposal, as a chair reads it and decides on it.
import avatar { Avatar }
import icons { Icon }
import locale
import ../../src/review { Dossier }
import ./decision_buttons { DecisionButtons }
import ./layout { Shell }
import ./outlooks { OutlookBadges }
import ./ratings_panel { RatingsPanel }
import ../../src/people
import ../../src/ratings { Reading }

view DossierScreen(id: Text) at "/review/{id}" in Shell {
  live dossier = await Server.review.dossier(id)
  live given = await Server.ratings.of_proposal(id)
  live listing = @dossier.listing

  <title>{@listing.title}</title>
  <header>
    <hgroup>
      <p class="eyebrow">{@listing.topic}</p>
      <h1>{@listing.title}</h1>
      <p>"Proposed by {@listing.speaker} on {locale.moment_date(@dossier.submitted_at)}"</p>
    </hgroup>
    if @dossier.next_to_rate is some(next) {
      <a class="button" href="/review/{next}">"Next to rate"<Icon name={icons.arrow_right}/></a>
    }
  </header>
  <div class="columns">
    <div class="wide stack">
      <p class="prose abstract">{@dossier.proposal.pitch.abstract}</p>
      <RatingsPanel reading={Reading { id, pitch: @dossier.proposal.pitch }} given={@given}/>
    </div>
    <div class="stack">
      <div class="card stack decision">
        <div class="row">
          <h2>"Decision"</h2><span class="end"><OutlookBadges listing={@listing}/></span>
        </div>
        <p>{outlooks.explanation(@listing.outlook, @dossier.outlook_without_draft)}</p>
        <DecisionButtons dossier={@dossier}/>
      </div>
      <Speaker dossier={@dossier}/>
    </div>
  </div>
}

view Speaker(dossier: Dossier) {
  live email = Server.people.email_of(dossier.listing.speaker_id)

  <div class="card stack speaker">
    <div class="row">
      <Avatar name={dossier.listing.speaker}/>
      <div><h2>{dossier.listing.speaker}</h2><small class="muted">{@email else ""}</small></div>
    </div>
    if not dossier.biography.is_blank() { <p class="prose">{dossier.biography}</p> }
    if dossier.others.is_empty() {
      <p class="muted">"This is their only proposal."</p>
    } else {
      <h3>"They also proposed"</h3>
      <ul class="list">
        for other in dossier.others {
          <li>
            <div><a href="/review/{other.id}">{other.title}</a><small>{other.topic}</small></div>
            <OutlookBadges listing={other}/>
          </li>
        }
      </ul>
    }
  </div>
}
