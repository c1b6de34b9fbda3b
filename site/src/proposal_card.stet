// A proposal's two people, and the reason for introducing them.
import avatar { Avatar }
import icons { Icon }
import ../../src/description { Contact, Introduction }
import ./wording

// `children` is for whatever the reader can do about it.
pub view ProposalCard(intro: Introduction, children: view()) {
  <article class="card stack proposal">
    <hgroup>
      <h3>{headline(intro)}</h3>
      <p>
        <span class="badge primary">{intro.topic}</span>
        " {wording.origin(intro)}"
      </p>
    </hgroup>
    <div class="pair">
      <Side contact={intro.giver} caption="Doing the favor"/>
      <Icon name={icons.arrow_right}/>
      <Side contact={intro.receiver} caption="Being helped"/>
    </div>
    <p class="reason">{intro.reason}</p>
    children()
  </article>
}

fn headline(intro: Introduction) -> Text {
  match (intro.my_part, intro.may_answer) {
    (:giver, true) => "Would you help {intro.receiver.name}?"
    (:receiver, true) => "{intro.giver.name} is happy to help. Would you like to meet?"
    else => "The proposal"
  }
}

view Side(contact: Contact, caption: Str) {
  <div>
    <small class="caption">{caption}</small>
    <NameTag name={contact.name} detail={contact.business}/>
  </div>
}

pub view NameTag(name: Str, detail: Str = "") {
  <div class="name-tag">
    <Avatar name={name}/>
    <div><strong>{name}</strong><small>{detail}</small></div>
  </div>
}

pub view Status(intro: Introduction) {
  <StatusLabel intro={intro}/>
  if wording.expectation(intro) is some(text) { <small class="expected">{text}</small> }
}

pub view StatusLabel(intro: Introduction) {
  <span class="status {wording.tone(intro.stage)}">{wording.status(intro)}</span>
}
