// The list of accounts, for leads and admins. Anyone else gets the error page.
import fields
import icons { Icon }
import extra/data_table
import widgets/menus
import ../../src/account
import ../../src/people { Person }
import ../../src/roles { Role }
import ../../src/totals { Totals }
import ./layout { Field, FormButtons, FormDialog, Shell }
import ./people_words { account_status, role_title, role_with_article }
import ./scores

data PersonRow {
  person: Person,
  role: Text,
  status: Text,
  totals: Totals,

  // These are only for sorting.
  credit_share: F64?,
  score_share: F64?,
}

PersonRow is fields.Fields

fn PersonRow.new(person: Person, totals: Totals) -> PersonRow {
  PersonRow {
    person,
    role: role_title(person.role),
    status: account_status(person),
    totals,
    credit_share: share(totals.credits, totals.possible),
    score_share: if totals.score is some(score) { share(score.earned, score.best) } else { none },
  }
}

fn share(earned: Int, most: Int) -> F64? {
  if most == 0 { none } else { F64(earned) / F64(most) }
}

fn credits_text(totals: Totals) -> Text {
  if totals.cases == 0 { "—" } else { "{totals.credits} of {totals.possible}" }
}

fn score_text(totals: Totals) -> Text {
  if totals.score is some(score) { scores.out_of_best(score) } else { "—" }
}

view PeopleScreen() at "/people" in Shell {
  live everyone = await Server.people.list()
  live totals_by_id = await Server.totals.list()
  live me = await Server.account.me()
  var is_inviting = false

  live columns = [
    data_table.column("person.name", "Name"),
    data_table.column("person.email", "Email"),
    data_table.column("role", "Role", filter: true),
    data_table.column("status", "Status"),
    data_table.column("totals.cases", "Cases", searchable: false),
    data_table.column("credit_share", "Credits", searchable: false),
    data_table.column("score_share", "Score", searchable: false),
    data_table.actions_column("Changes"),
  ]
  live rows =
    @everyone.map(person => PersonRow(person, @totals_by_id.get(person.id) else Totals {}))
  live table = data_table.table(@rows, row => row.person.id, @columns, default_sort: "person.name")

  <title>"People"</title>
  <main class="flow">
    <header>
      <hgroup>
        <h1>"People"</h1><p>"Lead auditors write cases, and trainees report on them"</p>
      </hgroup>
      <button class="primary" on.click={@is_inviting = true}>
        <Icon name={icons.user_plus}/>
        "Invite someone"
      </button>
    </header>
    <p class="muted">
      "Cases, Credits and Score count the closed cases that you led or took part in."
    </p>
    <data_table.DataTable table={@table} label="People">
      view cell(row, field) {
        match field {
          "credit_share" => "{credits_text(row.totals)}"
          "score_share" => "{score_text(row.totals)}"
          "actions" => if row.person.may_change {
            <PersonMenu person={row.person} is_admin={@me.is_admin}/>
          }
          else => "{@table.cell_text(row, field)}"
        }
      }
    </data_table.DataTable>
  </main>
  if @is_inviting {
    <InviteDialog is_admin={@me.is_admin} on.close={@is_inviting = false}/>
  }
}

view PersonMenu(person: Person, is_admin: Bool) {
  <menus.Menu class="ghost icon small" aria-label="Change {person.email}">
    view label() { <Icon name={icons.ellipsis}/> }
    for role in Role.all.filter(it => is_admin and it != person.role) key role {
      <menus.MenuItem on.click={await Server.people.set_role(person.id, role)}>
        "Make {role_with_article(role)}"
      </menus.MenuItem>
    }
    <menus.MenuItem on.click={await Server.people.set_disabled(person.id, not person.is_disabled)}>
      if person.is_disabled { "Enable" } else { "Disable" }
    </menus.MenuItem>
    if person.is_invited {
      <menus.MenuItem on.click={await Server.people.withdraw(person.id)}>
        "Withdraw the invitation"
      </menus.MenuItem>
    }
  </menus.Menu>
}

view InviteDialog(is_admin: Bool, on.close) {
  <FormDialog title="Send an invitation" on.close={on.close()}>
    <form
      on.submit={
        await Server.people.invite(form)
        on.close()
      }
    >
      <Field label="Their name" name="name" required autocomplete="off" autofocus/>
      <Field label="Their email" name="email" type="email" required autocomplete="off"/>
      <label>
        "Their role"
        <select name="role">
          for role in Role.all.filter(it => is_admin or it is :trainee) key role {
            <option value={role}>{role_title(role)}</option>
          }
        </select>
      </label>
      if is_admin {
        <p class="muted">"An admin can demote or disable any other admin, including you."</p>
      }
      <FormButtons save="Invite" on.cancel={on.close()}/>
    </form>
  </FormDialog>
}
