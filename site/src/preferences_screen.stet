// Where a member says what they can be asked about, and how often.
import drafts
import editing { Draft }
import text_search
import widgets/combobox { MultiSelect, Option }
import widgets/toasts
import ../../src/preferences
import ../../src/profile { Topics }
import ./layout { Field }
import ./shell { Shell }

const suggested_topics: List<Text> = [
  "Bookkeeping", "Exporting", "Finding suppliers", "Funding", "Hiring", "Leases", "Legal questions",
  "Marketing", "Mentoring", "New clients", "Partnerships", "Pricing", "Selling online",
]

view PreferencesScreen() at "/preferences" in Shell {
  live saved = await Server.preferences.mine()
  var draft = Draft.of(@saved)

  <title>"Preferences · Ask Them First"</title>
  <header>
    <hgroup>
      <h1>"Preferences"</h1>
      <p>"You decide what you're asked about, and how often. No connector can get around it."</p>
    </hgroup>
  </header>
  <form
    class="preferences"
    edits={edit @draft}
    key={1}
    on.submit={
      await Server.preferences.save(form)
      toasts.show("Your preferences are saved.", kind: :success)
    }
  >
    <drafts.Autosave name="preferences"/>
    <div class="card stack">
      <h2>"What you can be asked"</h2>
      <TopicsField topics={edit @draft.topics}/>
      <div>
        <label for="limit">"Requests you'll consider in any 30 days"</label>
        <input id="limit" type="number" value={edit @draft.limit} required/>
        <small class="hint">
          "This counts every connector's requests together, even those you decline. Enter 0 to take a break."
        </small>
        <small class="hint">"Raising your limit may bring requests at once."</small>
      </div>
    </div>
    <div class="card stack">
      <h2>"How you're introduced"</h2>
      <Field label="Your name" value={edit @draft.name} required autocomplete="name"/>
      <Field
        label="What you do"
        value={edit @draft.business}
        placeholder="Such as: Owner, Corner Bakery"
      />
      <small class="muted">"A new name or business applies only to new proposals."</small>
    </div>
    <footer><button class="primary">"Save preferences"</button></footer>
  </form>
}

view TopicsField(edit topics: Draft<Topics>) {
  var search = ""
  live current = @topics.map(topic => topic.text())

  // Each topic is entered as text, so that the form can explain one that doesn't fit.
  fn choose(chosen: [Option]) {
    @topics.clear()
    for option in chosen { editing.enter(edit @topics.add(), option.value) }
  }

  <div>
    <label for="topics">"Topics you welcome"</label>
    <MultiSelect
      id="topics"
      allows_custom={true}
      chosen={@current.map(topic => as_option(topic))}
      options={topics_to_offer(@search, @current).map(topic => as_option(topic))}
      on.search={@search = value}
      on.change={choose(value)}
    />
    <small class="hint">"Pick from the list, or type your own and press Enter."</small>
  </div>
}

// If any option isn't already chosen, Enter picks the first. So that has to be what was typed.
fn topics_to_offer(search: Str, chosen: [Str]) -> List<Text> {
  if search.is_empty() { return suggested_topics }
  typed = search.trim()
  matches = suggested_topics.filter(topic => text_search.contains(topic, typed))
  if typed.is_blank() or matches.is_empty() or chosen.has(typed) { return [] }
  [Text(typed)] + matches.filter(topic => topic != typed)
}

fn as_option(topic: Str) -> Option { Option { value: topic, label: topic } }
