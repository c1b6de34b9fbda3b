// What has already passed between two people.
import icons { Icon }
import ../../src/description { History, Introduction }
import ./proposal_card { StatusLabel }
import ./wording

pub view HistoryList(passed: History, opens_new_tab: Bool = false) {
  if not passed.newest.is_empty() {
    <div class="history">
      <h2>"Between these two"</h2>
      <ul class="list">
        for intro in passed.newest {
          <HistoryRow intro={intro} opens_new_tab={opens_new_tab}/>
        }
      </ul>
      if passed.more > 0 { <p class="muted">"and {passed.more} more"</p> }
    </div>
  }
}

view HistoryRow(intro: Introduction, opens_new_tab: Bool) {
  <li>
    <a href="/introductions/{intro.id}" target={if opens_new_tab { "_blank" }} rel="noopener">
      <div>
        <strong>"{intro.giver.name} helping {intro.receiver.name}"</strong>
        <small>"{intro.topic} · {wording.origin(intro)}"</small>
      </div>
      <StatusLabel intro={intro}/>
      if opens_new_tab {
        <Icon name={icons.external_link}/>
        <span class="sr-only">"Opens in a new tab"</span>
      }
    </a>
  </li>
}
