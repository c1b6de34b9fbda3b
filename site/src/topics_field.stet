// The field for a member's topics. Stet's MultiSelect would end a topic at each comma or semicolon.
import editing { Draft }
import text_search
import widgets/combobox { Combobox }
import ../../src/profile { Topics }

const suggested_topics: List<Text> = [
  "Bookkeeping", "Exporting", "Finding suppliers", "Funding", "Hiring", "Leases", "Legal questions",
  "Marketing", "Mentoring", "New clients", "Partnerships", "Pricing", "Selling online",
]

pub view TopicsField(edit topics: Draft<Topics>) {
  var typed = ""
  var correcting: Text? = none  // This stays in the draft until its correction is entered.
  var announcement = ""
  live chips = @topics.map(it => it.text()).filter(it => it != @correcting)
  live offered =
    suggested_topics.filter(it => text_search.contains(it, @typed.trim()) and not @chips.has(it))

  // Makes one topic of all that's in the field. It's entered as text, so that the form can explain
  // one that doesn't fit.
  fn enter() {
    (topic, earlier) = (Text(@typed.trim()), copy @correcting)
    at = @topics.find_where(it => it.text() == earlier)
    if topic.is_blank() or @chips.has(topic) {
      if at is some(index) { _ = @topics.remove(index) }
    } else {
      if at is some(index) {
        editing.enter(edit @topics[index], topic)
      } else {
        editing.enter(edit @topics.add(), topic)
      }

      @announcement = "Added: {topic}"
    }

    show(none)
  }

  // Puts a topic back in the field, or empties that.
  fn show(topic: Text?) {
    leave.stop()
    (@typed, @correcting) = (topic else "", topic)
  }

  // The draft has the topic at once, but its chip waits until the press is over. It could take up
  // another line, which would move Save from under the pointer.
  action leave() {
    restart if running

    await Window.wait_for(["click", "keyup"])
    show(none)
  }

  fn correct(topic: Text) {
    show(topic)
    @announcement = "Editing: {topic}"
    Window.focus("topics")
  }

  fn remove(topic: Text) {
    @topics.retain(it => it.text() != topic)
    @announcement = "Removed: {topic}"
    Window.focus("topics")
  }

  // These are the keys that the list of suggestions hasn't used.
  fn press(key: KeyEvent) {
    is_empty = @typed.is_empty() and @correcting is none
    match key.key {
      "Enter" if not is_empty => enter()
      "Escape" if @correcting is not none => show(none)
      "Backspace" if is_empty and not key.repeat => correct(copy @chips.last() else return)
      else => return
    }

    key.prevent_default()
  }

  <div>
    <label for="topics">"Topics you welcome"</label>
    <div class="multi-select" on.keydown={if event.in_text_field { press(event) }}>
      for topic in @chips {
        <span class="chip">
          <button type="button" class="plain" on.click={correct(topic)}>{topic}</button>
          <button
            type="button"
            class="chip-remove"
            aria-label="Remove: {topic}"
            on.click={remove(topic)}
          >
            "×"
          </button>
        </span>
      }
      <Combobox
        id="topics"
        text={@typed}
        options={@offered}
        no_options=""
        on.input={@typed = value}
        on.pick={
          @typed = value
          enter()
        }
        on.focus={if leave.running { show(none) }}
        on.blur={
          topic = Text(@typed.trim())
          enter()
          if not topic.is_blank() {
            show(topic)
            leave()
          }
        }
      >
        view row(topic) { {topic} }
      </Combobox>
      <span class="sr-only" role="status">{@announcement}</span>
    </div>
    <small class="hint">"Pick from the list, or type your own and press Enter."</small>
  </div>
}
