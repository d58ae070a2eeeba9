// What follows from listing each of the call's topics in order.
part of board

proof fn listing_follows_call(call: Call, listed: [AdvertisedTopic]) {
  require have_different_ids(call.wanted) and listed.size == call.wanted.size
  require every at, topic in listed {
    topic.id == call.wanted[at].0
      and topic.need.wanted == call.wanted[at].1
      and topic.need.accepted == call.accepted_on(topic.id)
  }

  claim listed.sum(topic => topic.need.wanted) == call.wanted.sum(topic => Int(topic.1))
  claim listed.sum(topic => topic.need.accepted)
    == call.wanted.sum(topic => call.accepted_on(topic.0))
  claim listed.filter(topic => topic.need.wanted > 0).all_distinct(topic => topic.id)
}
