// A lifelike call, halfway through, for tests and screenshots.
import calls { Edit }
import ./account { joined, signed_in }
import ./conference { ConferenceDetails }
import ./helpers { deciding, pitch, rating, set_profile }
import ./people { invited }
import ./profiles { Profile }
import ./proposals { Pitch }
import ./rows { Score, Status, UserName }
import ./topics { TopicDetails }

const wanted_topics: List<TopicDetails> = [
  TopicDetails {
    name: "Accessibility",
    brief: "What changed when you tested with disabled users?",
    wanted: 4,
  },
  TopicDetails {
    name: "Databases",
    brief: "Migrations, query plans and other sea stories.",
    wanted: 3,
  },
  TopicDetails { name: "Machine learning", brief: "Models that made it to production.", wanted: 2 },
  TopicDetails {
    name: "Incidents and what they taught us",
    brief: "Honest accounts of a very bad day. First-time speakers are especially welcome.",
    wanted: 5,
  },
  TopicDetails { name: "Opening keynote", brief: "", wanted: 1 },
]

// `topic` is a position in the list above.
data Idea { title: Text, topic: Size, score: Score? = none, status: Status = :pending }

const speakers: List<(UserName, List<Idea>)> = [
  (
    "Amara Okafor",
    [
      Idea { title: "Embeddings on a shoestring", topic: 2, score: 5 },
      Idea { title: "The index that took down checkout", topic: 1, score: 4 },
    ],
  ),
  (
    "Bruno Silva",
    [
      Idea { title: "Migrating a billion rows while everyone slept", topic: 1, score: 4 },
      Idea { title: "It was DNS, twice", topic: 3 },
    ],
  ),
  ("Chen Wei", [Idea { title: "SQLite is enough", topic: 1, score: 5, status: :accepted }]),
  (
    "Dalia Haddad",
    [
      Idea { title: "A week with a screen reader", topic: 0 },
      Idea { title: "Software that lasts a century", topic: 4, score: 5, status: :accepted },
    ],
  ),
  ("Erik Lund", [Idea { title: "Forecasting ferry queues", topic: 2, score: 3 }]),
  ("Farah Khan", [Idea { title: "When the model drifts", topic: 2, score: 4 }]),
  (
    "Gus Moreau",
    [
      Idea { title: "Labeling data without tears", topic: 2, score: 2 },
      Idea { title: "Why you need our platform", topic: 3, score: 1, status: :declined },
    ],
  ),
  ("Hana Sato", [Idea { title: "Focus order is a design decision", topic: 0 }]),
]

const abstract = """
  We had three engineers, no budget and a launch date. This is the story of what we tried first, why it fell over, and the boring fix that has held up for two years.

  It's for anyone who runs software with a small team. You'll leave with a checklist to use on Monday.
  """

pub fn fill_harbor_conf() {
  (admin, (chair, _)) = (signed_in("admin"), invited("ines", :chair))
  details = ConferenceDetails {
    name: "Harbor Conf 2027",
    venue: "Bergen, 14–15 June",
    welcome: "Two days of practical talks by people who keep software afloat. Talks are 30 minutes long, and we pay for travel.",
    deadline: Clock.now() + 488h,
  }

  _ = admin.send(
    Server.conference.update(Edit.of(admin.send(Server.conference.details()), details))
  )
  topic_ids = wanted_topics.map(topic => admin.send(Server.topics.add(topic)))
  for (name, ideas) in speakers {
    speaker = joined(name.cut(' ').0.lower_ascii())
    profile = Profile {
      name,
      biography: "I'm an engineer at a shipping company, and run a meetup.",
    }

    set_profile(speaker, profile)
    for idea in ideas {
      id = speaker.send(Server.proposals.submit(Pitch {
        ..pitch(topic_ids[idea.topic], idea.title),
        abstract,
      }))

      if idea.score is some(score) {
        _ = chair.send(rating(chair, id, score, "I'd ask for more numbers."))
      }

      chair.send(deciding(speaker, id, idea.status))
    }
  }
}
