// The laboratory's list of sampling points.
import editing { Draft }
import icons { Icon }
import extra/data_table
import ../../src/points { ListedPoint, PointDetails }
import ./layout { Shell }
import ./parts { EditButton, Field, FormButtons, FormDialog, Heading, HistoryButton }
import ./timeline { HistoryDialog }

view PointsScreen() at "/points" in Shell {
  live points = await Server.points.list()
  live columns = [
    data_table.column("details.name", "Sampling point"),
    data_table.column("details.description", "Where it is", cell_class: "wrap"),
    data_table.column("history", "Changes", has_data: false),
    data_table.actions_column("Edit"),
  ]
  live table = data_table.table(@points, row => row.id, @columns, default_sort: "details.name")
  var is_adding = false
  var edited_id: Text? = none
  var history_id: Text? = none

  <Heading title="Sampling points" detail="Where the plant's water is drawn for the laboratory.">
    <button class="primary" on.click={@is_adding = true}>
      <Icon name={icons.plus}/>"Add a sampling point"
    </button>
  </Heading>
  <data_table.Table
    table={@table}
    label="Sampling points"
    empty="Add the places where the plant's water is sampled."
  >
    view cell(row, field) {
      match field {
        "details.name" => {
          <strong>{row.details.name}</strong>
          if row.details.is_retired { <span class="badge">"Retired"</span> }
        }
        "history" => <HistoryButton name={row.details.name} on.click={@history_id = copy row.id}/>
        "actions" => <EditButton name={row.details.name} on.click={@edited_id = copy row.id}/>
        else => "{row.details.description}"
      }
    }
  </data_table.Table>
  <data_table.Footer table={@table}/>
  if @is_adding { <NewPoint on.close={@is_adding = false}/> }
  if @points.first_where(row => row.id == @edited_id) is some(row) {
    <PointEditor row={row} on.close={@edited_id = none}/>
  }
  if @points.first_where(row => row.id == @history_id) is some(row) {
    <PointHistory row={row} on.close={@history_id = none}/>
  }
}

view PointHistory(row: ListedPoint, on.close) {
  live entries = Server.points.changes(row.id)

  <HistoryDialog name={row.details.name} entries={@entries} on.close={on.close()}/>
}

view NewPoint(on.close) {
  var draft = Draft<PointDetails>.blank()

  <FormDialog title="Add a sampling point" on.close={on.close()}>
    <form
      edits={edit @draft}
      key={1}
      on.submit={
        _ = await Server.points.add(form)
        on.close()
      }
    >
      <PointFields draft={edit @draft}/>
      <FormButtons submit="Save" on.close={on.close()}/>
    </form>
  </FormDialog>
}

view PointEditor(row: ListedPoint, on.close) {
  var draft = Draft.of(row.details)

  <FormDialog title="Edit a sampling point" on.close={on.close()}>
    <form
      edits={edit @draft}
      key={row.id}
      on.submit={
        await Server.points.update(row.id, form)
        on.close()
      }
    >
      <PointFields draft={edit @draft}/>
      <label><input type="checkbox" checked={edit @draft.is_retired}/>"Retired"</label>
      <small class="muted">"A retired point takes no new bottles or requests."</small>
      <FormButtons submit="Save" on.close={on.close()}/>
    </form>
  </FormDialog>
}

view PointFields(edit draft: Draft<PointDetails>) {
  <Field label="Name" value={edit @draft.name} placeholder="RO permeate, train 2" required/>
  <Field label="Where it is" value={edit @draft.description}/>
}
