// What a rep types about a prospect. A form shows the message that follows each `where`.
import json { Json }
import unicode { name_key }

pub type ProspectName = Text
  where not it.is_blank() and it.char_count() <= 100, "Enter a name of up to 100 characters."

pub type ShortText = Text where it.char_count() <= 200, "Keep this to 200 characters."
pub type Notes = Text where it.char_count() <= 2_000, "Keep this to 2,000 characters."

pub data Details {
  name: ProspectName,
  company: ShortText = "",
  phone: ShortText = "",
  email: ShortText = "",
  notes: Notes = "",
}

pub Details is Json

// A pasted detail may have several lines. A browser takes a lone carriage return for a break too.
pub fn lines_of(detail: Str) -> List<Text> {
  detail.replace("\r\n", "\n").replace("\r", "\n").split('\n').list().map(line => Text(line))
}

pub type Identity = (Text, Text, Text, Text)

// Two people may share a name, so all of these have to match for one to be a repeat.
pub fn identity(details: Details) -> Identity {
  Details { name, company, phone, email, .. } = details
  (name_key(name), name_key(company), name_key(phone), name_key(email))
}

pub fn repeat_message(details: Details) -> Text {
  "{details.name} is already one of your prospects."
}

pub type Batch = List<Details> where 1 <= it.size <= 500, "Add from 1 to 500 prospects at a time."

// The longest Batch has 1,350,000 characters, and JSON takes up to 6 bytes for each.
pub const max_batch_bytes = 8_200_000
