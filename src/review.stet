// The full list of proposals, which only chairs may read.
import fields
import json { Json }
import server/backend { Staff }
import ./access { Found }
import ./account
import ./forecast { Forecast, Prospect }
import ./meaning { is_in_order, is_outlook_right, saved_call, saved_entry }
import ./outlook { Outlook, outlooks_of }
import ./proposals { Submission, is_saved_as }
import ./ratings
import ./state { State, opened }
import ./topics

// A proposal as it's listed for a chair, on Review, on Program and beside its speaker's others.
pub data Listing {
  key id: Text,
  title: Text,
  revision: Int,
  speaker_id: Text,
  speaker: Text,
  is_speaker_disabled: Bool,
  topic_id: Text,
  topic: Text,
  rating: F64?,  // the chairs' average
  my_score: Int?,
  outlook: Outlook,
  is_edited_since_drafted: Bool,
}

pub Listing is fields.Fields

// The screens take a proposal's title and topic from here, even when they have its `Submission`.
spec fn Listing.is_right(self, db: State) -> Bool {
  db.proposals.row(@id) is some(stored)
    and @title == opened(stored).title
    and @revision == opened(stored).revision
    and @speaker_id == stored.owner
    and @is_speaker_disabled == db.disabled.has(stored.owner)
    and @topic_id == opened(stored).topic_id
    and db.topics.row(@topic_id) is some(topic)
    and @topic == topic.name
    and @is_edited_since_drafted == db.edited_since_drafted.has(@id)
    and is_outlook_right(db, @id, @outlook)
}

spec fn lists_each_once(listed: [Listing], db: State) -> Bool {
  listed.size == db.proposals.size()
    and listed.all_distinct(it => it.id)
    and every listing in listed { listing.is_right(db) }
}

// The list has no rating of this chair's own proposals. Its order follows from what it shows, so
// that gives none away either.
pub spec fn hides_own_ratings(listed: [Listing], chair_id: Str) -> Bool {
  is_in_order(listed, it => it.place()) and every listing in listed {
    if listing.speaker_id == chair_id { listing.rating is none and listing.my_score is none }
  }
}

spec fn Listing.place(self) -> (F64, Text) { (-(@rating else 3.0), @id) }

// All that a chair needs to decide on one proposal.
pub data Dossier {
  proposal: Submission,
  listing: Listing,
  outlook_without_draft: Prospect,
  submitted_at: Moment,
  biography: Text,
  others: List<Listing>,  // by the same speaker
  next_to_rate: Text?,
}

// A page that was opened before a release still reads that field by its old name.
pub Dossier is Json { listing as "summary" }

// The best rated come first, and then the oldest. They're suggested by all of their ratings, so
// that every chair gets the same program, but listed by just those that this chair may see.
pub fn listings(db: State, chair: Staff, all: [Found]) -> List<Listing> {
  proved require access.are_all_saved(all, db)
  claim if succeeds {
    lists_each_once(result, db) and hides_own_ratings(result, chair.id)
  }

  outlooks = outlooks_of(db, all, ratings.for_suggesting(db, chair, all))
  in_shown_order(List.filled_by(all.size, at => listing_of(db, chair, all[at], outlooks[at])))
}

fn in_shown_order(listed: [Listing]) -> List<Listing> {
  claim is_permutation(result, listed) and is_in_order(result, it => it.place())

  listed.sorted_by(it => (ratings.rank(it.rating), it.id[..]))
}

fn listing_of(db: State, chair: Staff, found: Found, outlook: Outlook) -> Listing {
  Listing {
    id: found.id,
    title: found.proposal.title,
    revision: found.proposal.revision,
    speaker_id: found.speaker_id,
    speaker: account.name_of(db, found.speaker_id),
    is_speaker_disabled: found.is_speaker_disabled,
    topic_id: found.proposal.topic_id,
    topic: topics.name_of(db, found.proposal.topic_id),
    rating: ratings.average(ratings.shown_scores(db, chair, found)),
    my_score: ratings.own_opinion(db, chair, found)?.score,
    outlook,
    is_edited_since_drafted: db.edited_since_drafted.has(found.id),
  }
}

export query list(chair: Staff, db: State) -> List<Listing> {
  claim if succeeds {
    lists_each_once(result, db) and hides_own_ratings(result, chair.id)
  }

  listings(db, chair, access.all_proposals(db, chair))
}

export query dossier(chair: Staff, db: State, id: Text) -> Dossier {
  // The words that a chair reads are those that are saved.
  claim if succeeds {
    result.proposal.id == id and is_saved_as(db, result.proposal, result.proposal.status)
  }

  claim if succeeds { result.listing.id == id and result.listing.is_right(db) }
  claim if succeeds {
    db.proposals.row(id) is some(stored)
      and saved_call(db).is_prospect_right(saved_entry(db, stored), result.outlook_without_draft)
  }

  claim if succeeds {
    hides_own_ratings([result.listing], chair.id) and hides_own_ratings(result.others, chair.id)
  }

  found = access.any_proposal(db, chair, id)
  Found { speaker_id, proposal, .. } = found
  all = access.all_proposals(db, chair)
  listed = listings(db, chair, all)
  without_draft = Forecast(topics.wanted(db), all.map(it => it.entry()))
  Dossier {
    proposal: Submission(id, proposal),
    listing: listed.first_where(it => it.id == id) else panic("every proposal has a listing"),
    outlook_without_draft: without_draft.prospect(found.entry()),
    submitted_at: proposal.submitted_at,
    biography: db.biographies.get(speaker_id).map(it => access.for_chair(chair, it).text) else "",
    others: listed.filter(it => it.speaker_id == speaker_id and it.id != id),
    next_to_rate: next_to_rate(db, chair, all, without_draft, id),
  }
}

// This goes round in the order that they were submitted, so that a chair can skip one.
fn next_to_rate(
  db: State,
  chair: Staff,
  all: [Found],
  without_draft: Forecast,
  current_id: Str,
) -> Text? {
  proved require every found in all { without_draft.call.entries.has(found.entry()) }

  current = try all.find_where(it => it.id == current_id)
  for step in 1..all.size {
    found = all[(current + step) % all.size]
    if without_draft.has_place(found.entry())
        and access.may_rate(chair.id, found.speaker_id)
        and ratings.own_opinion(db, chair, found) is none {
      return found.id
    }
  }

  none
}
