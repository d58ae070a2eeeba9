// What the public page shows. It has counts, and nothing about any one proposal or speaker.
part proofs/board

import server/backend { Now, User }
import ./access
import ./conference { ConferenceDetails }
import ./forecast { Forecast, Need }
import ./meaning { Call, have_different_ids, saved_call }
import ./state { State }
import ./topics

pub data AdvertisedTopic { key id: Text, name: Text, brief: Text, need: Need }

// `fillable` includes the accepted talks.
pub data Totals { wanted: Int, accepted: Int, fillable: Int }

pub data Board {
  conference: ConferenceDetails,
  is_open: Bool,
  totals: Totals,
  topics: List<AdvertisedTopic>,
}

// Its figures are true of what's saved, and it lists just the topics that want talks, once each.
pub spec fn Board.is_right(self, db: State) -> Bool {
  call = saved_call(db)
  call.is_most_fillable(@totals.fillable)
    and @totals.wanted == call.wanted.sum(topic => Int(topic.1))
    and @totals.accepted == call.wanted.sum(topic => call.accepted_on(topic.0))
    and every topic in @topics { call.is_need_right(@totals.fillable, topic.id, topic.need) }
    and every topic in @topics {
      topic.need.wanted > 0 and db.topics.row(topic.id) is some(saved) and saved.name == topic.name
    }
    and @topics.all_distinct(topic => topic.id)
    and every (id, wanted) in call.wanted { wanted == 0 or @topics.any(it => it.id == id) }
}

export query show(db: State, now: Now) -> Board by anyone {
  claim succeeds and result.is_right(db)

  Board(db, now)
}

pub fn Board.new(db: State, now: Moment) -> Board {
  claim result.is_right(db)
  claim terminates

  forecast = Forecast(topics.wanted(db), access.entries(db))
  listed = db.topics.all().to_list().map(((id, topic)) => {
    AdvertisedTopic { id, name: topic.name, brief: topic.brief, need: forecast.need(id) }
  })

  proof listing_follows_call(forecast.call, listed)
  Board {
    conference: conference.details_of(db),
    is_open: db.conference.is_open(now),
    totals: Totals {
      wanted: listed.sum(topic => topic.need.wanted),
      accepted: listed.sum(topic => topic.need.accepted),
      fillable: forecast.fillable(),
    },
    topics: listed.filter(topic => topic.need.wanted > 0),
  }
}
