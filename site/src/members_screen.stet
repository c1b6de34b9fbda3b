// The connectors' directory, which says who can be asked, about what, and from when.
import fields
import extra/data_table { DataTable }
import ../../src/directory { Listing, Opening }
import ./availability { Meter, OpeningStatus, TopicList }
import ./proposal_card { NameTag }
import ./shell { Shell }

// What the table searches and sorts by. A column of numbers would be aligned to the right.
data MemberRow { id: Text, name: Text, business: Text, topics: Text, used: Text, opening: Text }

MemberRow is fields.Fields

fn MemberRow.new(member: Listing) -> MemberRow {
  Listing { id, name, business, availability: it, .. } = member
  MemberRow {
    id,
    name,
    business,
    topics: it.topics.join(", "),
    used: it.used.zero_pad(2),
    opening: sort_key(it.opening),
  }
}

// This is never shown. Its number puts the three groups in order, and a moment sorts as it prints.
fn sort_key(opening: Opening) -> Text {
  match opening {
    :available => "1 now"
    :busy(until) => "2 from {until}"
    :paused | :no_topics => "3 no date"
  }
}

view MembersScreen() at "/members" in Shell {
  live members = await Server.directory.members()
  live rows = @members.map(member => MemberRow(member))
  live columns = [
    data_table.column("name", "Member", cell_class: "wrap", also_shows: ["business"]),
    data_table.column("topics", "Welcomes", sortable: false, cell_class: "wrap"),
    data_table.column("used", "Last 30 days", searchable: false),
    data_table.column("opening", "Availability", searchable: false),
    data_table.actions_column("Ask", width: 120),
  ]
  live table = data_table.table(@rows, row => row.id, @columns, default_sort: "name")

  <title>"Members · Ask Them First"</title>
  <header>
    <hgroup>
      <h1>"Members"</h1>
      <p>"Each count covers every connector's requests, including those that were declined."</p>
    </hgroup>
  </header>
  <DataTable
    table={@table}
    class="directory in-pane"
    label="Members"
    empty="Nobody else has joined yet. Invite them from Accounts."
  >
    view cell(row, field) {
      if @members.first_where(it => it.id == row.id) is some(member) {
        <MemberCell member={member} field={field}/>
      }
    }
  </DataTable>
}

view MemberCell(member: Listing, field: Str) {
  match field {
    "name" => <NameTag name={member.name} detail={member.business}/>
    "topics" => <TopicList topics={member.availability.topics}/>
    "used" => <Meter availability={member.availability}/>
    "opening" => <OpeningStatus opening={member.availability.opening} in_line={member.in_line}/>
    else => if member.availability.opening is :available {
      <a class="button small" href="/proposals/new?ask={member.id}" aria-label="Ask {member.name}">
        "Ask"
      </a>
    } else if member.availability.opening is :busy(_) {
      <a
        class="button small"
        href="/proposals/new?ask={member.id}"
        aria-label="Wait in line for {member.name}"
      >
        "Wait in line"
      </a>
    }
  }
}
