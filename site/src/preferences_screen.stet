// Where a member says what they can be asked about, and how often.
import drafts
import editing { Draft }
import widgets/toasts
import ../../src/preferences
import ./layout { Field }
import ./shell { Shell }
import ./topics_field { TopicsField }

view PreferencesScreen() at "/preferences" in Shell {
  live saved = await Server.preferences.mine()
  var draft = Draft.of(@saved)

  <title>"Preferences · Ask Them First"</title>
  <header>
    <hgroup>
      <h1>"Preferences"</h1>
      <p>"You decide what you're asked about, and how often. No connector can get around it."</p>
    </hgroup>
  </header>
  <form
    class="preferences"
    edits={edit @draft}
    key={1}
    on.submit={
      await Server.preferences.save(form)
      toasts.show("Your preferences are saved.", kind: :success)
    }
  >
    <drafts.Autosave name="preferences"/>
    <div class="card stack">
      <h2>"What you can be asked"</h2>
      <TopicsField topics={edit @draft.topics}/>
      <div>
        <label for="limit">"Requests you'll consider in any 30 days"</label>
        <input id="limit" type="number" value={edit @draft.limit} required/>
        <small class="hint">
          "This counts every connector's requests together, even those you decline. Enter 0 to take a break."
        </small>
        <small class="hint">"Raising your limit may bring requests at once."</small>
      </div>
    </div>
    <div class="card stack">
      <h2>"How you're introduced"</h2>
      <Field label="Your name" value={edit @draft.name} required autocomplete="name"/>
      <Field
        label="What you do"
        value={edit @draft.business}
        placeholder="Such as: Owner, Corner Bakery"
      />
      <small class="muted">"A new name or business applies only to new proposals."</small>
    </div>
    <footer><button class="primary">"Save preferences"</button></footer>
  </form>
}
