// What a member tells connectors about themselves. A form shows the message after each `where`.
import unicode

pub type Business = Text where it.char_count() <= 100, "Keep this to 100 characters."

pub type Topic = Text
  where not it.is_blank() and it.char_count() <= 40, "A topic can have up to 40 characters."

pub type Topics = List<Topic> where it.size <= 12, "Choose up to 12 topics."

// How many requests someone will consider in any thirty days.
pub type Limit = Int where 0 <= it <= 30, "Choose a number from 0 to 30."

pub data Profile { business: Business = "", topics: Topics = [], limit: Limit = 3 }

// Topics that differ only by case or spacing are one topic, and have the same key.
pub fn key_of(topic: Str) -> Text { unicode.name_key(single_spaced(topic)) }

fn single_spaced(topic: Str) -> Text { unicode.words(topic).join(" ") }

expect key_of(" cash \u{a0}\tFLOW ") == key_of("Cash flow")
  and key_of("CAFE\u{301}") == key_of("café")

expect ["Cashflow", "Cash", "Cash flow?", "Cash-flow"].all(it => key_of(it) != key_of("Cash flow"))

// The topic as the member wrote it, or none if they don't welcome it.
pub fn Profile.spelling_of(self, topic: Str) -> Topic? {
  // The rules call this too, so only these claims would notice a mistake in it.
  claim (result is none) == @topics.all(it => key_of(it) != key_of(topic))
  claim if result is some(found) { @topics.has(found) and key_of(found) == key_of(topic) }

  key = key_of(topic)
  @topics.first_where(it => key_of(it) == key)
}

// Removes stray spaces, and keeps only the first of any topics that differ just by case.
pub fn tidy(topics: Topics) -> Topics {
  var by_key = Map<Text, Topic>()
  for topic in topics {
    trimmed = Topic.of(single_spaced(topic)) else continue
    _ = by_key.get_or_insert(key_of(trimmed), trimmed)
  }

  by_key.values()
}

expect tidy([" Hiring ", "Cash flow", "hiring", "cash  FLOW"]) == ["Hiring", "Cash flow"]
expect tidy(["Cash flow", "Cash\u{a0}flow", "Cash \u{3000}flow"]) == ["Cash flow"]
