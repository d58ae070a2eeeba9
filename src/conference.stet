// The conference's name, its welcome and its deadline.
import calls { Edit }
import server/backend { Staff }
import ./rows { Conference, ConferenceName, Paragraph, Venue }
import ./state { State }

pub data ConferenceDetails {
  name: ConferenceName,
  venue: Venue,
  welcome: Paragraph,
  deadline: Moment?,
}

pub fn details_of(db: State) -> ConferenceDetails {
  Conference { name, venue, welcome, deadline } = db.conference
  ConferenceDetails { name, venue, welcome, deadline }
}

export query details(_: Staff, db: State) -> ConferenceDetails { details_of(db) }

export mutation update(
  _: Staff,
  edit db: State,
  change: Edit<ConferenceDetails>,
) -> ConferenceDetails {
  ConferenceDetails { name, venue, welcome, deadline } = change.over(details_of(db))
  db.conference = Conference { name, venue, welcome, deadline }
  details_of(db)
}
