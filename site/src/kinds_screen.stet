// The laboratory's list of the kinds of bottle.
import editing { Draft }
import extra/data_table
import ../../src/kinds { ListedKind, KindDetails }
import ./catalog { Catalog, Dialog, Entry, RetiredField }
import ./layout { Shell }
import ./parts { Field, FormButtons }
import ./timeline { DatedHistory }

view KindsScreen() at "/kinds" in Shell {
  live kinds = await Server.kinds.list()
  live columns = [data_table.column("details.name", "Kind")]
  var dialog: Dialog? = none

  <Catalog
    title="Kinds of bottle"
    detail="How a sample is kept, which decides the tests that can use it."
    noun="kind"
    rows={@kinds}
    entry_of={row => Entry {
      id: row.id,
      name: row.details.name,
      is_retired: row.details.is_retired,
    }}
    columns={@columns}
    dialog={edit @dialog}
  >
    view add_form() { <NewKind on.close={@dialog = none}/> }
    view edit_form(row) { <KindEditor row={row} on.close={@dialog = none}/> }
    view history(id) { <KindHistory id={id}/> }
  </Catalog>
}

view KindHistory(id: Text) {
  live entries = Server.kinds.changes(id)

  <DatedHistory entries={@entries}/>
}

view NewKind(on.close) {
  var draft = Draft<KindDetails>.blank()

  <form
    edits={edit @draft}
    key={1}
    on.submit={
      _ = await Server.kinds.add(form)
      on.close()
    }
  >
    <KindFields draft={edit @draft}/>
    <FormButtons submit="Save" on.close={on.close()}/>
  </form>
}

view KindEditor(row: ListedKind, on.close) {
  var draft = Draft.of(row.details)

  <form
    edits={edit @draft}
    key={row.id}
    on.submit={
      await Server.kinds.update(row.id, form)
      on.close()
    }
  >
    <KindFields draft={edit @draft}/>
    <RetiredField is_retired={edit @draft.is_retired}>
      "A retired kind can't be given to a bottle or added to a test. Those that have it go on."
    </RetiredField>
    <FormButtons submit="Save" on.close={on.close()}/>
  </form>
}

view KindFields(edit draft: Draft<KindDetails>) {
  <Field label="Name" value={edit @draft.name} placeholder="Amber glass" required/>
}
