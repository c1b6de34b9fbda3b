// What has already passed between two people.
import ../../src/history { History }
import ../../src/introductions { Introduction }
import ./proposal_card { StatusLabel }
import ./wording

pub view HistoryList(passed: History) {
  if not passed.newest.is_empty() {
    <div class="history">
      <h2>"Between these two"</h2>
      <ul class="list">
        for intro in passed.newest { <HistoryRow intro={intro}/> }
      </ul>
      if passed.more > 0 { <p class="muted">"and {passed.more} more"</p> }
    </div>
  }
}

view HistoryRow(intro: Introduction) {
  <li>
    <a href="/introductions/{intro.id}">
      <div>
        <strong>"{intro.giver.name} helping {intro.receiver.name}"</strong>
        <small>"{intro.topic} · {wording.origin(intro)}"</small>
      </div>
      <StatusLabel intro={intro}/>
    </a>
  </li>
}
