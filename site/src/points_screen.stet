// The laboratory's list of sampling points.
import editing { Draft }
import extra/data_table
import ../../src/points { ListedPoint, PointDetails }
import ./catalog { Catalog, Dialog, Entry, RetiredField }
import ./layout { Shell }
import ./parts { Field, FormButtons }
import ./timeline { DatedHistory }

view PointsScreen() at "/points" in Shell {
  live points = await Server.points.list()
  live columns = [
    data_table.column("details.name", "Sampling point"),
    data_table.column("details.description", "Where it is", cell_class: "wrap"),
  ]
  var dialog: Dialog? = none

  <Catalog
    title="Sampling points"
    detail="Where the plant's water is drawn for the laboratory."
    noun="sampling point"
    empty="Add the places where the plant's water is sampled."
    rows={@points}
    entry_of={row => Entry {
      id: row.id,
      name: row.details.name,
      is_retired: row.details.is_retired,
    }}
    columns={@columns}
    dialog={edit @dialog}
  >
    view cell(row, _) { "{row.details.description}" }
    view add_form() { <NewPoint on.close={@dialog = none}/> }
    view edit_form(row) { <PointEditor row={row} on.close={@dialog = none}/> }
    view history(id) { <PointHistory id={id}/> }
  </Catalog>
}

view PointHistory(id: Text) {
  live entries = Server.points.changes(id)

  <DatedHistory entries={@entries}/>
}

view NewPoint(on.close) {
  var draft = Draft<PointDetails>.blank()

  <form
    edits={edit @draft}
    key={1}
    on.submit={
      _ = await Server.points.add(form)
      on.close()
    }
  >
    <PointFields draft={edit @draft}/>
    <FormButtons submit="Save" on.close={on.close()}/>
  </form>
}

view PointEditor(row: ListedPoint, on.close) {
  var draft = Draft.of(row.details)

  <form
    edits={edit @draft}
    key={row.id}
    on.submit={
      await Server.points.update(row.id, form)
      on.close()
    }
  >
    <PointFields draft={edit @draft}/>
    <RetiredField is_retired={edit @draft.is_retired}>
      "A retired point takes no new bottles or requests."
    </RetiredField>
    <FormButtons submit="Save" on.close={on.close()}/>
  </form>
}

view PointFields(edit draft: Draft<PointDetails>) {
  <Field label="Name" value={edit @draft.name} placeholder="RO permeate, train 2" required/>
  <Field label="Where it is" value={edit @draft.description}/>
}
