// Where a connector proposes an introduction.
import calls
import editing { Draft }
import icons { Icon }
import locale
import router
import tab
import text_search
import widgets/combobox { Option, SelectField }
import ../../src/description { History }
import ../../src/directory { Listing }
import ../../src/history
import ../../src/proposal { Reason }
import ../../src/proposing
import ./availability { Meter, OpeningStatus }
import ./history_list { HistoryList }
import ./how_it_works { HowItWorks }
import ./proposal_card { NameTag }
import ./shell { Shell }

type ChosenTopic = Text where not it.is_blank(), "Choose one of their topics."

data Entries { giver_id: Text?, receiver_id: Text?, topic: ChosenTopic, reason: Reason }

// `ask` is the id of the giver to start with.
view ProposeScreen(ask: Text? = none) at "/proposals/new" in Shell {
  live members = await Server.directory.members()

  <title>"Propose an introduction · Ask Them First"</title>
  <header>
    <hgroup>
      <h1>"Propose an introduction"</h1>
      <p>
        "The person doing the favor is asked first. The other hears nothing unless they say yes."
      </p>
    </hgroup>
  </header>
  <div class="with-aside">
    <ProposalForm members={@members} ask={ask}/>
    <aside class="card stack"><h2>"How it works"</h2><HowItWorks/></aside>
  </div>
}

view ProposalForm(members: [Listing], ask: Text?) {
  var draft = Draft<Entries>.blank().preset((edit new) => new.giver_id.set(ask))
  live giver = members.first_where(member => member.id == @draft.giver_id.value())
  live receiver = members.first_where(member => member.id == @draft.receiver_id.value())
  live is_unavailable = @giver is some(chosen) and chosen.availability.opening is not :available
  live is_busy = @giver?.availability.opening is some(:busy(_))

  <form
    class="card propose"
    edits={edit @draft}
    key={ask}
    on.submit={
      id = await send(@is_busy, form)
      form.reset()
      router.push("/introductions/{id}")
    }
  >
    <MemberField
      id="giver"
      label="Who would be doing the favor?"
      members={members}
      chosen={edit @draft.giver_id}
      on.change={editing.enter(edit @draft.topic, "")}
    />
    if @giver is some(giver) { <GiverDetails giver={giver} topic={edit @draft.topic}/> }
    <MemberField
      id="receiver"
      label="Who would they be helping?"
      members={members}
      chosen={edit @draft.receiver_id}
    />
    if @giver is some(giver) and @receiver is some(receiver) {
      <HistoryOf key={(giver.id, receiver.id)} giver_id={giver.id} receiver_id={receiver.id}/>
    }
    <div>
      <label>
        "Why should they meet?" <textarea value={edit @draft.reason} rows="4" required></textarea>
      </label>
      <small class="hint">
        "Say what the favor is. After a yes, the other person reads this too."
      </small>
    </div>
    if @is_busy {
      <small class="hint">
        "If you wait in line, they'll be asked when your turn comes. Until then, only you can see it."
      </small>
    }
    <footer>
      // Waiting has a button of its own, so that Ask never joins a line.
      <button class="primary" disabled={@is_unavailable}>
        <Icon name={icons.send}/>
        "Ask {@giver?.name else "them"} first"
      </button>
      if @is_busy {
        <button class="primary"><Icon name={icons.hourglass}/>"Wait in line"</button>
      }
    </footer>
  </form>
}

fn send(is_waiting: Bool, entries: Entries) -> Text {
  Entries { giver_id: some(giver_id), receiver_id: some(receiver_id), topic, reason } =
    entries else fail calls.invalid("Choose both people.")
  if is_waiting {
    await Server.proposing.wait_in_line(giver_id, receiver_id, topic, reason)
  } else {
    await Server.proposing.propose(giver_id, receiver_id, topic, reason)
  }
}

// Entries open in a new tab, since Back can't bring back the people who were chosen.
view HistoryOf(giver_id: Text, receiver_id: Text) {
  var passed: History? = none

  // This isn't a live query, since Stet won't send the form while one of those is loading.
  task refresh {
    run while tab.visible

    loop {
      // If it fails, the form works without it, and the layout tells of an outage.
      @passed = await Server.history.between(giver_id, receiver_id) catch _ { @passed }
      await sleep(2s)
    }
  }

  if @passed is some(passed) { <HistoryList passed={passed} opens_new_tab={true}/> }
}

view MemberField(
  id: HtmlName,
  label: Str,
  members: [Listing],
  edit chosen: Draft<Text?>,
  on.change,
) {
  var search = ""

  <div>
    <label for={id}>{label}</label>
    <SelectField
      id={id}
      value={edit @chosen}
      options={matching(members, @search)}
      placeholder="Search by name, business or topic"
      required
      on.search={@search = value}
      on.change={on.change()}
    />
  </div>
}

fn matching(members: [Listing], search: Str) -> List<Option> {
  var found = members.filter(member => {
    topics = member.availability.topics.join(" ")
    text_search.contains("{as_option(member).label} {member.business} {topics}", search)
  })

  locale.sort_by(edit found, member => member.name)
  found.map(as_option)
}

// The address tells apart two people who have the same name.
fn as_option(member: Listing) -> Option {
  Option { value: member.id, label: "{member.name} ({member.email})" }
}

view GiverDetails(giver: Listing, edit topic: Draft<ChosenTopic>) {
  <div class="giver-details">
    <NameTag name={giver.name} detail={giver.business}/>
    <Meter availability={giver.availability}/>
    <OpeningStatus opening={giver.availability.opening} in_line={giver.in_line}/>
  </div>
  if not giver.availability.topics.is_empty() {
    <fieldset name="topic">
      <legend>"Which of their topics is it about?"</legend>
      <div class="topic-choices">
        for choice in giver.availability.topics {
          <label>
            <input type="radio" name="topic" value={choice} checked={edit @topic} required/>{choice}
          </label>
        }
      </div>
    </fieldset>
  }
}
