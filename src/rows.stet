// The types that the server saves. A form shows the message that follows each `where`.

pub type UserName = Text
  where not it.is_blank() and it.char_count() <= 100, "Enter a name of up to 100 characters."

// ## Topics

pub type TopicName = Text
  where not it.is_blank() and it.char_count() <= 60, "Enter a topic of up to 60 characters."

pub type Brief = Text where it.char_count() <= 300, "Keep this to 300 characters."
pub type Wanted = Int where 0 <= it <= 200, "Enter a number from 0 to 200."

pub data Topic { name: TopicName, brief: Brief, wanted: Wanted }
