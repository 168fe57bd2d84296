// The council's address book.
import fields
import icons { Icon }
import extra/data_table
import ../../src/bodies { BodyCard }
import ./body_forms { EditBodyDialog, NewBodyDialog }
import ./layout { Shell }

data Row {
  id: Int,
  name: Text,
  phone: Text,
  email: Text,
  accepted: Int,
  declined: Int,
  referred: Int,
  awaited: Int,
  may_correct: Bool,
}

Row is fields.Fields

fn row_for(body: BodyCard) -> Row {
  Row {
    id: Int(body.id),
    name: body.details.name,
    phone: body.details.contact.phone,
    email: body.details.contact.email,
    accepted: body.score.accepted,
    declined: body.score.declined,
    referred: body.score.referred,
    awaited: body.score.awaited,
    may_correct: body.may_correct,
  }
}

view BodiesScreen() at "/bodies" in Shell {
  live known = await Server.bodies.list()
  var is_adding = false
  var editing_id: Int? = none

  <title>"Bodies"</title>
  <header>
    <hgroup>
      <h1>"Bodies"</h1>
      <p>
        "The councils, companies and landowners that the parish writes to, and how they've answered."
      </p>
    </hgroup>
    <button class="primary" on.click={@is_adding = true}>
      <Icon name={icons.plus}/>"Add a body"
    </button>
  </header>
  <BodyTable rows={@known.map(row_for)} on.edit={@editing_id = value}/>
  if @is_adding { <NewBodyDialog on.close={@is_adding = false}/> }
  if @known.first_where(body => Int(body.id) == @editing_id) is some(body) {
    <EditBodyDialog body={body} on.close={@editing_id = none}/>
  }
}

view BodyTable(rows: List<Row>, on.edit: Int) {
  live columns = [
    data_table.column("name", "Body", cell_class: "wrap"),
    data_table.column("phone", "Phone", sortable: false, also_shows: ["email"]),
    data_table.column("accepted", "Accepted"),
    data_table.column("declined", "Said no"),
    data_table.column("referred", "Passed on"),
    data_table.column("awaited", "Owes a reply"),
    data_table.actions_column("Actions"),
  ]
  live table = data_table.table(rows, row => "{row.id}", @columns, default_sort: "name")

  <data_table.Search table={@table} label="Search the bodies"/>
  <data_table.Table
    table={@table}
    label="Bodies"
    empty="No bodies yet. Most parishes begin with their county and district councils."
  >
    view cell(row, field) {
      match field {
        "name" => <div class="two-lines">{row.name} <small>{row.email}</small></div>
        "actions" => if row.may_correct {
          <button class="ghost icon" aria-label="Edit {row.name}" on.click={on.edit(row.id)}>
            <Icon name={icons.pencil}/>
          </button>
        }
        else => "{@table.cell_text(row, field)}"
      }
    }
  </data_table.Table>
  <data_table.Footer table={@table}/>
}
