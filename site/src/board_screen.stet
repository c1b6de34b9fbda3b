// Where each of a connector's proposals stands.
import fields
import icons { Icon }
import extra/data_table { DataTable }
import ../../src/account
import ../../src/description { Introduction }
import ../../src/introductions
import ../../src/proposal { Stage }
import ./proposal_card { NameTag, Status }
import ./shell { Shell }
import ./wording

table Progress | label: Str {
  in_line      | "In line"
  first_ask    | "Waiting for a first yes"
  second_ask   | "Waiting for a second yes"
  introduced   | "Introduced"
  closed       | "Closed"
}

table progress_of(stage: Stage) -> Progress {
  :in_line         => :in_line
  :asking_giver    => :first_ask
  :asking_receiver => :second_ask
  :introduced      => :introduced
  :giver_declined or :receiver_declined or :withdrawn or :not_asked => :closed
}

// What the table searches, sorts and filters by.
data BoardRow { intro: Introduction, progress: Text, status: Text }

BoardRow is fields.Fields

view BoardScreen() at "/proposals" in Shell {
  live sent = await Server.introductions.sent()
  live is_connector = await Server.account.is_connector()
  live rows = @sent.map(intro => BoardRow {
    intro,
    progress: progress_of(intro.stage).label,
    status: wording.status(intro),
  })

  live columns = [
    data_table.column("intro.giver.name", "Doing the favor", cell_class: "wrap"),
    data_table.column("intro.receiver.name", "Being helped", cell_class: "wrap"),
    data_table.column("intro.topic", "Topic"),
    data_table.column("progress", "Where it stands", filter: true, cell_class: "wrap", also_shows: [
      "status",
    ]),
    data_table.column("intro.asked_at", "Asked", searchable: false),
  ]
  live table = data_table.table(@rows, row => row.intro.id, @columns)

  <title>"Your proposals · Ask Them First"</title>
  <header class="board-header">
    <hgroup>
      <h1>"Your proposals"</h1>
      <p>"Each is private to you and the people who have been asked."</p>
    </hgroup>
    if @is_connector {
      <a class="button primary" href="/proposals/new" aria-label="Propose an introduction">
        <Icon name={icons.plus}/>
        <span>"Propose" <span class="wide-only">" an introduction"</span></span>
      </a>
    }
  </header>
  <dl class="stats">
    for progress in Progress.all {
      <div>
        <dt>{progress.label}</dt>
        <dd>"{@sent.count(intro => progress_of(intro.stage) == progress)}"</dd>
      </div>
    }
  </dl>
  <DataTable
    table={@table}
    class="in-pane"
    label="Proposals"
    empty="You haven't proposed an introduction yet."
  >
    view cell(row, field) { <BoardCell intro={row.intro} field={field}/> }
  </DataTable>
}

view BoardCell(intro: Introduction, field: Str) {
  match field {
    "intro.giver.name" => <a
      class="row-link"
      href="/introductions/{intro.id}"
      aria-label="{intro.giver.name} and {intro.receiver.name}"
    >
      <NameTag name={intro.giver.name}/>
    </a>
    "intro.receiver.name" => <NameTag name={intro.receiver.name}/>
    "intro.topic" => <span class="badge">{intro.topic}</span>
    "progress" => <Status intro={intro}/>
    else => if intro.asked_at is some(at) { "{wording.day(at)}" }
  }
}
