// The types that the server saves. A form shows the message that follows each `where`.
import unicode

pub type UserName = Text
  where not it.is_blank() and it.char_count() <= 100, "Enter a name of up to 100 characters."

// It's saved as a `Private`, since it's only for the chairs.
pub data Biography { text: Paragraph }

// ## The conference

pub type ConferenceName = Text
  where not it.is_blank() and it.char_count() <= 80, "Enter a name of up to 80 characters."

pub type Venue = Text where it.char_count() <= 120, "Keep this to 120 characters."
pub type Paragraph = Text where it.char_count() <= 1_000, "Keep this to 1,000 characters."

pub data Conference {
  name: ConferenceName = "Call for Missing Talks",
  venue: Venue = "",
  welcome: Paragraph = "",
  deadline: Moment? = none,
}

pub fn Conference.is_open(self, now: Moment) -> Bool {
  // The rules and the mutations both call this, so only this claim would notice a mistake in it.
  claim result != (@deadline is some(closed_at) and closed_at <= now)

  if @deadline is some(deadline) { now < deadline } else { true }
}

// ## Topics

pub type TopicName = Text
  where not it.is_blank() and it.char_count() <= 60, "Enter a topic of up to 60 characters."

pub type Brief = Text where it.char_count() <= 300, "Keep this to 300 characters."
pub type Wanted = Int where 0 <= it <= 200, "Enter a number from 0 to 200."

pub data Topic { name: TopicName, brief: Brief, wanted: Wanted }

// ## Proposals

pub type NonBlankTitle = Text where not it.is_blank(), "Put a letter or a digit in the title."

pub type Title = NonBlankTitle
  where it.char_count() <= 120, "Enter a title of up to 120 characters."

// What a new title needs. It isn't part of `Title`, since older titles have to open without it.
// Unicode calls a few invisible fillers letters, and they don't count.
pub fn has_letter_or_digit(title: Str) -> Bool {
  for char in title.chars {
    if unicode.is_default_ignorable(char) { continue }
    if unicode.is_letter(char) or unicode.is_digit(char) { return true }
  }

  false
}

pub type Abstract = Text
  where not it.is_blank() and it.char_count() <= 3_000,
    "Enter an abstract of up to 3,000 characters."

pub type Status = pending | accepted | declined

// It's saved as a `Private`, whose owner is the speaker.
pub data Proposal {
  topic_id: Text,
  title: Title,
  abstract: Abstract,
  submitted_at: Moment,
  revision: Int = 1,  // It goes up with each edit.
  status: Status = :pending,
}

// A proposal that the chairs mean to accept. Its topic is here so that a topic's can be counted.
pub data DraftedTalk { proposal_id: Text, topic_id: Text }

pub type Score = Int where 1 <= it <= 5, "Choose a rating from 1 to 5."

// It's saved as a `Private`, whose owner is the chair. `revision` is the proposal's at the time.
pub data Rating { score: Score, note: Paragraph, revision: Int }
