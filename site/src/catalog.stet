// The screen for one of the laboratory's lists: its sampling points, its kinds of bottle or its
// tests. Each of those brings its own forms and its query for a row's history, since a form's draft
// has to be a var of the form's own view, and a live value has to name its query.
import editing { Draft }
import fields
import icons { Icon }
import extra/data_table { Column }
import ./parts { FormDialog, Heading }

// What a row has in any of the lists.
pub data Entry { id: Text, name: Text, is_retired: Bool }

pub type Dialog = adding | editing(id: Text) | history(id: Text)

// `noun` is what one row is called. The first of the `columns` is "details.name", and `cell` draws
// the others. `dialog` is the screen's own, so that its forms can close themselves.
pub view Catalog<Row: fields.Fields + Owned + Copy>(
  title: Str,
  detail: Str,
  noun: Str,
  empty: Str = "",
  rows: List<Row>,
  entry_of: fn(Row) -> Entry,
  columns: List<Column>,
  edit dialog: Dialog?,
  cell: view(Row, Text),
  add_form: view(),
  edit_form: view(Row),
  history: view(Text),
) {
  live all_columns = columns
    + [data_table.column("history", "Changes", has_data: false), data_table.actions_column("Edit")]
  live table =
    data_table.table(rows, row => entry_of(row).id, @all_columns, default_sort: "details.name")

  <Heading title={title} detail={detail}>
    <button class="primary" on.click={@dialog = :adding}>
      <Icon name={icons.plus}/>"Add a {noun}"
    </button>
  </Heading>

  // A `cell` or a `row` on the Table that calls our `cell` passes the tests, but `stet build`
  // refuses it with edit-overlap. So this draws the Table's body.
  <data_table.Table table={@table} label={title} empty={empty}>
    view body() {
      <data_table.Rows table={@table}>
        view row(index, shown) {
          <data_table.TableRow table={@table} index={index} row={shown}>
            view cell(row, field) {
              <EntryCell entry={entry_of(row)} field={field} dialog={edit @dialog}>
                cell(row, field)
              </EntryCell>
            }
          </data_table.TableRow>
        }
      </data_table.Rows>
    }
  </data_table.Table>
  <data_table.Footer table={@table}/>
  match @dialog {
    some(:adding) => <FormDialog title="Add a {noun}" on.close={@dialog = none}>
      add_form()
    </FormDialog>
    some(:editing(id)) => if rows.first_where(it => entry_of(it).id == id) is some(row) {
      <FormDialog title="Edit a {noun}" on.close={@dialog = none}>edit_form(row)</FormDialog>
    }
    some(:history(id)) => if rows.first_where(it => entry_of(it).id == id) is some(row) {
      <FormDialog title="History of {entry_of(row).name}" on.close={@dialog = none}>
        history(id)
        <footer><button type="button" on.click={@dialog = none}>"Close"</button></footer>
      </FormDialog>
    }
    none => {}
  }
}

// Its children are drawn in a column that's the screen's own.
view EntryCell(entry: Entry, field: Text, edit dialog: Dialog?, children: view()) {
  Entry { id, name, is_retired } = entry

  match field {
    "details.name" => {
      <strong>{name}</strong>
      if is_retired { <span class="badge">"Retired"</span> }
    }
    "history" => <button
      class="link"
      aria-label="History of {name}"
      on.click={@dialog = :history(id)}
    >
      "History"
    </button>
    "actions" => <button
      class="ghost icon small"
      aria-label="Edit {name}"
      on.click={@dialog = :editing(id)}
    >
      <Icon name={icons.pencil}/>
    </button>
    else => children()
  }
}

// Its children say what retiring the row does.
pub view RetiredField(edit is_retired: Draft<Bool>, children: view()) {
  <label><input type="checkbox" checked={edit @is_retired}/>"Retired"</label>
  <small class="muted">children()</small>
}
