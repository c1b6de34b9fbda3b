// The app's idea in three steps, for visitors and for a connector who is about to propose.
pub view HowItWorks() {
  <ol class="timeline">
    <li>
      <strong>"A connector proposes"</strong>
      <small>
        "It has to fit the topics and the limit of the person who would be doing the favor."
      </small>
    </li>
    <li>
      <strong>"That person is asked first"</strong>
      <small>
        "They read the reason in private. If they say no, the other person never hears of it."
      </small>
    </li>
    <li>
      <strong>"Two yeses make an introduction"</strong>
      <small>"Only then do they get each other's email address."</small>
    </li>
  </ol>
}
