// Nothing that a person has written is lost by accident. Add any new form to `Writing`.
import test_tabs { BrowserTab }
import server/scenarios
import ./cast { Cast, actor, usual_cast }
import ./main { play }

with scenarios, test_tabs

// `opener` is the button that shows the field, if it takes one.
table Writing | link: Str        | opener: Str?              | field: Str {
  topic       | "Preferences"    | none                      | "Topics you welcome"
  business    | "Preferences"    | none                      | "What you do"
  yes_note    | "Ask Them First" | "Say yes to bo"           | "Note (optional)"
  no_note     | "Ask Them First" | "Say no to bo"            | "Note (optional)"
  reason      | "Proposals"      | "Propose an introduction" | "Why should they meet?"
  invitation  | "Accounts"       | none                      | "Their name"
}

type Mishap = reload | back_and_forward | escape

fn Mishap.happen(self, tab: BrowserTab) {
  match self {
    :reload => tab.reload()
    :back_and_forward => {
      tab.back()
      tab.forward()
    }
    :escape => tab.press("escape")
  }
}

test "after any mishap, what was written is back in its form, or is quoted" {
  set_time_limit(5m)
  writing = Writing.all[each(0..Writing.all.size)]
  mishap = each<Mishap>(:reload, :back_and_forward, :escape)
  play(() => {
    Cast { cy, bo, .. } = usual_cast()
    di = actor("di", :connector)
    di.welcome(["Hiring"], 1)
    _ = cy.ask(di, bo)
    tab = di.client.open_tab("/account")
    tab.click(writing.link)
    if writing.opener is some(opener) { tab.click(opener) }
    tab.type(writing.field, "Sourdough")
    if writing is :topic { tab.press("enter") }

    mishap.happen(tab)
    if writing.opener is some(opener) and not tab.is_visible(writing.field) { tab.click(opener) }
    expect tab.screen().contains("Sourdough")
  })
}
