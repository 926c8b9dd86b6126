// The laboratory's list of the kinds of bottle.
import editing { Draft }
import icons { Icon }
import extra/data_table
import ../../src/kinds { ListedKind, KindDetails }
import ./layout { Shell }
import ./parts { EditButton, Field, FormButtons, FormDialog, Heading, HistoryButton }
import ./timeline { HistoryDialog }

view KindsScreen() at "/kinds" in Shell {
  live kinds = await Server.kinds.list()
  live columns = [
    data_table.column("details.name", "Kind"),
    data_table.column("history", "Changes", has_data: false),
    data_table.actions_column("Edit"),
  ]
  live table = data_table.table(@kinds, row => row.id, @columns, default_sort: "details.name")
  var is_adding = false
  var edited_id: Text? = none
  var history_id: Text? = none

  <Heading
    title="Kinds of bottle"
    detail="How a sample is kept, which decides the tests that can use it."
  >
    <button class="primary" on.click={@is_adding = true}>
      <Icon name={icons.plus}/>"Add a kind"
    </button>
  </Heading>
  <data_table.Table table={@table} label="Kinds of bottle">
    view cell(row, field) {
      match field {
        "details.name" => {
          <strong>{row.details.name}</strong>
          if row.details.is_retired { <span class="badge">"Retired"</span> }
        }
        "history" => <HistoryButton name={row.details.name} on.click={@history_id = copy row.id}/>
        else => <EditButton name={row.details.name} on.click={@edited_id = copy row.id}/>
      }
    }
  </data_table.Table>
  <data_table.Footer table={@table}/>
  if @is_adding { <NewKind on.close={@is_adding = false}/> }
  if @kinds.first_where(row => row.id == @edited_id) is some(row) {
    <KindEditor row={row} on.close={@edited_id = none}/>
  }
  if @kinds.first_where(row => row.id == @history_id) is some(row) {
    <KindHistory row={row} on.close={@history_id = none}/>
  }
}

view KindHistory(row: ListedKind, on.close) {
  live entries = Server.kinds.changes(row.id)

  <HistoryDialog name={row.details.name} entries={@entries} on.close={on.close()}/>
}

view NewKind(on.close) {
  var draft = Draft<KindDetails>.blank()

  <FormDialog title="Add a kind" on.close={on.close()}>
    <form
      edits={edit @draft}
      key={1}
      on.submit={
        _ = await Server.kinds.add(form)
        on.close()
      }
    >
      <KindFields draft={edit @draft}/>
      <FormButtons submit="Save" on.close={on.close()}/>
    </form>
  </FormDialog>
}

view KindEditor(row: ListedKind, on.close) {
  var draft = Draft.of(row.details)

  <FormDialog title="Edit a kind" on.close={on.close()}>
    <form
      edits={edit @draft}
      key={row.id}
      on.submit={
        await Server.kinds.update(row.id, form)
        on.close()
      }
    >
      <KindFields draft={edit @draft}/>
      <label><input type="checkbox" checked={edit @draft.is_retired}/>"Retired"</label>
      <small class="muted">
        "A retired kind can't be given to a bottle or added to a test. Those that have it go on."
      </small>
      <FormButtons submit="Save" on.close={on.close()}/>
    </form>
  </FormDialog>
}

view KindFields(edit draft: Draft<KindDetails>) {
  <Field label="Name" value={edit @draft.name} placeholder="Amber glass" required/>
}
