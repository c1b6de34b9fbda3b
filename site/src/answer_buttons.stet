// Yes and No. An answer is final, so each first opens a dialog that says who will hear what.
import icons { Icon }
import router
import widgets/dialog { Dialog }
import widgets/toasts
import ../../src/answering
import ../../src/description { Introduction }
import ./wording

pub view AnswerButtons(intro: Introduction) {
  var choice: Bool? = none

  // These outlast the dialog, which a stray click closes. They're apart since a no's is private.
  var yes_note = ""
  var no_note = ""

  live other = wording.other_person(intro).name

  <footer class="row">
    <button class="primary" aria-label="Say yes to {@other}" on.click={@choice = true}>
      "Say yes"
    </button>
    <button aria-label="Say no to {@other}" on.click={@choice = false}>"Say no"</button>
    if intro.my_part is :giver {
      <p class="assurance end">
        <Icon name={icons.lock}/>"{@other} hears nothing unless you say yes."
      </p>
    }
  </footer>
  if @choice == true {
    <AnswerDialog intro={intro} is_yes={true} note={edit @yes_note} on.close={@choice = none}/>
  } else if @choice == false {
    <AnswerDialog intro={intro} is_yes={false} note={edit @no_note} on.close={@choice = none}/>
  }
}

view AnswerDialog(intro: Introduction, is_yes: Bool, edit note: Text, on.close) {
  live word = if is_yes { "yes" } else { "no" }

  <Dialog aria-label="Your answer" on.close={on.close()}>
    <form
      key={(intro.id, is_yes)}
      on.submit={
        await Server.answering.answer(intro.id, is_yes, form)
        toasts.show("Your answer has been sent.", kind: :success)
        if is_yes and intro.my_part is :receiver { router.push("/introductions/{intro.id}") }
      }
    >
      <h2>"Say {@word}?"</h2>
      <p>{consequence(intro, is_yes)}</p>
      <div>
        <label>
          "Note (optional)"
          <textarea name="note" value={edit @note} rows="3"></textarea>
        </label>
        <small class="hint">
          if is_yes {
            "All three of you can read it."
          } else {
            "Only {intro.connector_name} will read it."
          }
        </small>
      </div>
      <footer>
        <button
          type="button"
          on.click={
            @note = ""
            on.close()
          }
        >
          "Cancel"
        </button>
        <button class="primary">"Send my {@word}"</button>
      </footer>
    </form>
  </Dialog>
}

fn consequence(intro: Introduction, is_yes: Bool) -> Text {
  (giver, receiver) = (intro.giver.name, intro.receiver.name)
  match (intro.my_part, is_yes) {
    (:giver, true) => "{receiver} will be shown this proposal. If they say yes too, you'll get each other's email address."
    (:giver, false) => "{receiver} will never see this proposal, or be told that you were asked."
    (_, true) => "You and {giver} will get each other's email address."
    (_, false) => "{giver} will see that you declined, but not why."
  }
}
