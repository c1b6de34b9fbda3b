// The field for a member's topics. Stet's MultiSelect would end a topic at each comma or semicolon.
import editing { Draft }
import text_search
import widgets/combobox { Combobox }
import ../../src/profile { Topics }

const suggested_topics: List<Text> = [
  "Bookkeeping", "Exporting", "Finding suppliers", "Funding", "Hiring", "Leases", "Legal questions",
  "Marketing", "Mentoring", "New clients", "Partnerships", "Pricing", "Selling online",
]

pub view TopicsField(edit topics: Draft<Topics>) {
  var typed = ""
  var held: Text? = none  // A topic of the draft that's in the field, and so has no chip.
  var announcement = ""
  live chips = @topics.map(it => it.text()).filter(it => it != @held)
  live offered =
    suggested_topics.filter(it => text_search.contains(it, @typed.trim()) and not @chips.has(it))

  // Makes one topic of all that's in the field, in place of any that it holds. It's entered as
  // text, so that the form can explain one that doesn't fit.
  fn update_draft() {
    (topic, earlier) = (Text(@typed.trim()), copy @held)
    at = @topics.find_where(it => it.text() == earlier)
    if topic.is_blank() or @chips.has(topic) {
      if at is some(index) { _ = @topics.remove(index) }
    } else {
      if at is some(index) {
        editing.enter(edit @topics[index], topic)
      } else {
        editing.enter(edit @topics.add(), topic)
      }

      @announcement = "Added: {topic}"
    }
  }

  fn enter() {
    update_draft()
    clear()
  }

  fn clear() {
    clear_after_press.stop()
    (@typed, @held) = ("", none)
  }

  fn hold(topic: Text) {
    clear_after_press.stop()
    (@typed, @held) = (topic, some(topic))
  }

  // The draft gets the topic at once, since the press that took the focus may be on Save. Its chip
  // waits until that's over, since it could take up another line and move Save from under the
  // pointer.
  fn leave() {
    topic = Text(@typed.trim())
    update_draft()
    if topic.is_blank() { return clear() }
    hold(topic)
    clear_after_press()
  }

  action clear_after_press() {
    restart if running

    await Window.wait_for(["click", "keyup"])
    clear()
  }

  // The draft keeps the topic as it was until the correction is entered.
  fn correct(topic: Text) {
    hold(topic)
    @announcement = "Editing: {topic}"
    Window.focus("topics")
  }

  fn remove(topic: Text) {
    @topics.retain(it => it.text() != topic)
    @announcement = "Removed: {topic}"
    Window.focus("topics")
  }

  // These are the keys that the list of suggestions hasn't used.
  fn press(key: KeyEvent) {
    is_empty = @typed.is_empty() and @held is none
    match key.key {
      "Enter" if not is_empty => enter()
      "Escape" if @held is not none => clear()
      "Backspace" if is_empty and not key.repeat => correct(copy @chips.last() else return)
      else => return
    }

    key.prevent_default()
  }

  <div>
    <label for="topics">"Topics you welcome"</label>
    <div class="multi-select" on.keydown={if event.in_text_field { press(event) }}>
      for topic in @chips {
        <span class="chip">
          <button type="button" class="plain" on.click={correct(topic)}>{topic}</button>
          <button
            type="button"
            class="chip-remove"
            aria-label="Remove: {topic}"
            on.click={remove(topic)}
          >
            "×"
          </button>
        </span>
      }
      <Combobox
        id="topics"
        text={@typed}
        options={@offered}
        no_options=""
        on.input={@typed = value}
        on.pick={
          @typed = value
          enter()
        }
        on.focus={if clear_after_press.running { clear() }}
        on.blur={leave()}
      >
        view row(topic) { {topic} }
      </Combobox>
      <span class="sr-only" role="status">{@announcement}</span>
    </div>
    <small class="hint">"Pick from the list, or type your own and press Enter."</small>
  </div>
}
