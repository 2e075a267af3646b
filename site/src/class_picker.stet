// Where a lead chooses her class.
import fields
import icons { Icon }
import extra/data_table
import widgets/dialog
import ../../src/classes { Member, Status }
import ../../src/people { Person }
import ./optimistic
import ./people_words { account_status, role_title }

pub const nobody_can_start: Str = "The class is empty, so nobody can start yet."

pub view ClassButton(case_id: Text, roster: List<Member>) {
  var is_choosing = false

  <button on.click={@is_choosing = true}><Icon name={icons.users}/>"Choose the class"</button>
  if @is_choosing {
    <ClassDialog case_id={case_id} roster={roster} on.close={@is_choosing = false}/>
  }
}

data Candidate { person: Person, role: Text, account: Text, place: Text }

Candidate is fields.Fields

fn placing(who: Str, are_in: Bool) -> Text {
  if are_in { "Adding {who} to the class" } else { "Removing {who} from the class" }
}

view ClassDialog(case_id: Text, roster: List<Member>, on.close) {
  live everyone = Server.people.list()
  live statuses = Map.of(roster, it => (it.id, it.status))
  live rows = @everyone.map(
    listed => listed.filter(person => not person.is_me).map(person => Candidate {
      person,
      role: role_title(person.role),
      account: account_status(person),
      place: if @statuses.has(person.id) { "In the class" } else { "Not in the class" },
    })
  )

  live columns = [
    data_table.column("person.name", "Name", width: 310, also_shows: ["person.email"]),
    data_table.column("role", "Role", filter: true, searchable: false),
    data_table.column("account", "Account", filter: true, searchable: false),
    data_table.column("place", "Class", filter: true, hidden: true, searchable: false),
  ]
  live table = data_table.table(
    @rows,
    row => row.person.id,
    @columns,
    default_sort: "person.name",
    is_paged: false,
  )

  // So that one slip can't add everyone, these are only those whom a search or a filter has found.
  live found: List<Text> = if @table.shown_query.is_filtered() {
    @table.matching_rows().map(row => copy row.person.id)
  } else {
    []
  }

  live addable = @found.filter(id => not @statuses.has(id))
  live removable = @found.filter(id => @statuses.get(id) == :not_started)

  fn place_all(people: List<Text>, are_in: Bool) {
    doing = placing(people.size.with_noun("person", "people"), are_in)
    await optimistic.save(case_id, doing, :place(people, are_in))
  }

  <dialog.Dialog class="class-dialog" aria-label="Choose the class" on.close={on.close()}>
    <hgroup>
      <h2>"Choose the class"</h2>
      <p role="status">
        "{roster.size.with_noun("person", "people")} in the class, saved as you tick"
      </p>
    </hgroup>
    <p class="alert warning">
      "Anyone who has seen the answers to one run of a case knows those of its copies."
    </p>
    <div class="row">
      <data_table.Search table={@table} label="Name or address"/>
      for field in ["place", "role", "account"] key field {
        <data_table.Filter table={@table} field={field}/>
      }
    </div>
    <data_table.Table
      table={@table}
      label="People"
      class="candidates"
      cards={false}
      empty="Nobody else has an account or an invitation yet."
    >
      view cell(row, field) {
        if field == "person.name" {
          <ClassCheckbox
            case_id={case_id}
            person={row.person}
            status={@statuses.get(row.person.id)}
          />
        } else {
          {@table.cell_text(row, field)}
        }
      }
    </data_table.Table>
    <footer>
      if not @removable.is_empty() {
        <button on.click={await place_all(@removable, false)}>
          "Remove the {@removable.size} found"
        </button>
      }
      if not @addable.is_empty() {
        <button on.click={await place_all(@addable, true)}>"Add the {@addable.size} found"</button>
      }
      <button class="primary" on.click={on.close()}>"Done"</button>
    </footer>
  </dialog.Dialog>
}

// `status` is none for someone who isn't in the class.
view ClassCheckbox(case_id: Text, person: Person, status: Status?) {
  live unsaved = optimistic.latest(case_id, it => it.is_in_class(person.id))
  live has_started = status is some(:working | :handed_in)

  <label class="tick">
    <input
      type="checkbox"
      aria-label="{person.name}, {person.email}"
      checked={@unsaved else (status is not none)}
      disabled={@has_started}
      on.change={optimistic.save_in_background(
        case_id,
        placing(person.name, checked),
        :place([person.id], checked),
      )}
    />
    <span>{person.name}<small class="muted">{person.email}</small></span>
    if @has_started { <span class="badge">"Started"</span> }
  </label>
}
