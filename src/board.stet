// What the public page shows. It has counts, and nothing about any one proposal or speaker.
import server/backend { Now, User }
import ./access
import ./conference { ConferenceDetails }
import ./forecast { Forecast, Need }
import ./meaning { saved_call }
import ./state { State }
import ./topics

pub data AdvertisedTopic { key id: Text, name: Text, brief: Text, need: Need }

// `fillable` includes the accepted talks.
pub data Totals { wanted: Int, accepted: Int, fillable: Int }

pub data Board {
  conference: ConferenceDetails,
  is_open: Bool,
  totals: Totals,
  topics: List<AdvertisedTopic>,
}

export query show(db: State, now: Now) -> Board by anyone { Board(db, now) }

pub fn Board.new(db: State, now: Moment) -> Board {
  claim saved_call(db).is_most_fillable(result.totals.fillable)
  claim terminates

  forecast = Forecast(topics.wanted(db), access.entries(db))
  listed = db.topics.all().map(row => {
    (id, topic) = (row.key(), row.value())
    AdvertisedTopic { id, name: topic.name, brief: topic.brief, need: forecast.need(id) }
  })

  Board {
    conference: conference.details_of(db),
    is_open: db.conference.is_open(now),
    totals: Totals {
      wanted: listed.sum(topic => topic.need.wanted),
      accepted: listed.sum(topic => topic.need.accepted),
      fillable: forecast.fillable(),
    },
    topics: listed.filter(topic => topic.need.wanted > 0),
  }
}
