// The pieces that show whether a member can be asked.
import locale
import ../../src/directory { Availability, Opening }
import ./wording

// A dot for each request that the member will consider, which is filled in once it's used.
pub view Meter(availability: Availability) {
  <div class="meter">
    <span class="dots" aria-hidden="true">
      for i in 0..max(availability.limit, availability.used) {
        <span class="dot" class.used={i < availability.used}></span>
      }
    </span>
    <small>{usage(availability.used, availability.limit)}</small>
  </div>
}

// After a pause or a lowered limit, "3 of 0 used" would look like a mistake.
fn usage(used: Int, limit: Int) -> Text {
  if limit == 0 or used > limit {
    used.with_noun("request", "requests")
  } else {
    "{used} of {limit} used"
  }
}

pub view OpeningStatus(opening: Opening, in_line: Int = 0) {
  <div class="opening">
    match opening {
      :available => <span class="status success">"Can be asked now"</span>
      :busy(until) => {
        // This rounds up, so that a request at the time that's shown is never too early.
        shown = until.round_up(1m)
        <span class="status warning">"Can be asked again {wording.day(shown)}"</span>
        <small>"from {locale.moment_time(shown)}"</small>
      }
      :paused => <span class="status closed">"Taking a break"</span>
      :no_topics => <span class="status closed">"No topics chosen"</span>
    }
    if in_line > 0 { <small class="line-length">"{in_line} in line"</small> }
  </div>
}

pub view TopicList(topics: [Text]) {
  <div class="topics">
    for topic in topics { <span class="badge">{topic}</span> }
  </div>
}
