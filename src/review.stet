// The full list of proposals, which only chairs may read.
import fields
import server/backend { Staff }
import ./access
import ./account
import ./forecast { Entry, Forecast, Outlook }
import ./proposals { Submission }
import ./state { State }
import ./topics

pub data Summary {
  key id: Text,
  title: Text,
  speaker_id: Text,
  speaker: Text,
  topic_id: Text,
  topic: Text,
  outlook: Outlook,
}

pub Summary is fields.Fields

// All that a chair needs to decide on one proposal.
pub data Dossier {
  proposal: Submission,
  summary: Summary,
  submitted_at: Moment,
  others: List<Summary>,  // by the same speaker
}

pub fn summaries(db: State, chair: Staff) -> List<Summary> {
  found = access.all_proposals(db, chair)
  entries = found.map(it => Entry {
    speaker_id: it.speaker_id,
    topic_id: it.proposal.topic_id,
    status: it.proposal.status,
  })

  outlooks = Forecast(topics.wanted(db), entries).outlooks(entries)
  List.filled_by(found.size, i => summarize(db, found[i], outlooks[i]))
}

fn summarize(db: State, found: access.Found, outlook: Outlook) -> Summary {
  Summary {
    id: found.id,
    title: found.proposal.title,
    speaker_id: found.speaker_id,
    speaker: account.name_of(db, found.speaker_id),
    topic_id: found.proposal.topic_id,
    topic: topics.name_of(db, found.proposal.topic_id),
    outlook,
  }
}

export query list(chair: Staff, db: State) -> List<Summary> { summaries(db, chair) }

export query dossier(chair: Staff, db: State, id: Text) -> Dossier {
  access.Found { speaker_id, proposal, .. } = access.any_proposal(db, chair, id)
  all = summaries(db, chair)
  Dossier {
    proposal: Submission(id, proposal),
    summary: all.first_where(it => it.id == id) else panic("every proposal has a summary"),
    submitted_at: proposal.submitted_at,
    others: all.filter(it => it.speaker_id == speaker_id and it.id != id),
  }
}
