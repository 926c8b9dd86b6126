// The tests that the laboratory offers.
import editing { Draft }
import icons { Icon }
import text_search
import extra/data_table
import ../../share/wording { milliliters }
import ../../src/kinds { ListedKind }
import ../../src/methods { Limit, ListedMethod, MethodDetails }
import ./catalog { Catalog, Dialog, Entry, RetiredField }
import ./layout { Shell }
import ./parts { Field, FormButtons, LimitLines }
import ./timeline { DatedHistory }

view MethodsScreen() at "/tests" in Shell {
  live methods = await Server.methods.list()
  live kinds = await Server.kinds.list()
  live columns = [
    data_table.column("details.name", "Test"),
    data_table.column("details.volume", "Volume needed"),
    data_table.column("longest_limit", "Maximum sample age"),
    data_table.column("details.unit", "Result unit"),
  ]
  var dialog: Dialog? = none

  <Catalog
    title="Tests"
    detail="How much water each test takes, from which kinds of bottle, and how old that may be."
    noun="test"
    empty="Add the tests that operators may ask for."
    rows={@methods}
    entry_of={row => Entry {
      id: row.id,
      name: row.details.name,
      is_retired: row.details.is_retired,
    }}
    columns={@columns}
    dialog={edit @dialog}
  >
    view cell(row, field) {
      match field {
        "details.volume" => "{milliliters(row.details.volume)}"
        "longest_limit" => <LimitLines limits={row.limits}/>
        else => "{row.details.unit}"
      }
    }
    view add_form() { <NewMethod kinds={@kinds} on.close={@dialog = none}/> }
    view edit_form(row) {
      <MethodEditor row={row} kinds={@kinds} on.close={@dialog = none}/>
    }
    view history(id) { <MethodHistory id={id}/> }
  </Catalog>
}

view MethodHistory(id: Text) {
  live entries = Server.methods.changes(id)

  <DatedHistory entries={@entries}/>
}

view NewMethod(kinds: List<ListedKind>, on.close) {
  var draft = Draft<MethodDetails>.blank().preset((edit new) => {
    if kinds.filter(it => not it.details.is_retired) is [only] {
      new.limits.add().kind_id.set(only.id)
    }
  })

  <form
    edits={edit @draft}
    key={1}
    on.submit={
      _ = await Server.methods.add(form)
      on.close()
    }
  >
    <MethodFields draft={edit @draft} kinds={kinds}/>
    <FormButtons submit="Save" on.close={on.close()}/>
  </form>
}

view MethodEditor(row: ListedMethod, kinds: List<ListedKind>, on.close) {
  var draft = Draft.of(row.details)

  <form
    edits={edit @draft}
    key={row.id}
    on.submit={
      await Server.methods.update(row.id, form)
      on.close()
    }
  >
    <MethodFields draft={edit @draft} kinds={kinds}>
      <small class="muted">
        "A new age limit applies at once to every request that hasn't been started. Once a test has been asked for, only the lab manager can add a kind or lengthen a limit."
      </small>
    </MethodFields>
    <RetiredField is_retired={edit @draft.is_retired}>
      "Nobody can ask for a retired test."
    </RetiredField>
    <FormButtons submit="Save" on.close={on.close()}/>
  </form>
}

// Its children go below the limits.
view MethodFields(edit draft: Draft<MethodDetails>, kinds: List<ListedKind>, children: view()) {
  <Field label="Name" value={edit @draft.name} placeholder="Total organic carbon" required/>
  <div class="field-pair">
    <Field label="Volume needed (mL)" inputmode="numeric" value={edit @draft.volume} required/>
    <Field label="Result unit" value={edit @draft.unit} placeholder="mg/L"/>
  </div>
  <LimitFields limits={edit @draft.limits} kinds={kinds}>children()</LimitFields>
}

view LimitFields(edit limits: Draft<List<Limit>>, kinds: List<ListedKind>, children: view()) {
  live addable = kinds
    .filter(
      kind => not kind.details.is_retired and not @limits.any(it => it.kind_id.text() == kind.id)
    )
    .sorted_by(kind => text_search.fold(kind.details.name))

  <fieldset class="limit-fields">
    <legend>"Kinds of bottle, and the maximum sample age in each"</legend>
    for i, limit in @limits {
      name = kinds.first_where(it => it.id == limit.kind_id.text())?.details.name else ""
      <div class="limit-field">
        <Field
          label="{name} (hours)"
          inputmode="numeric"
          value={edit @limits[i].max_age_hours}
          required
        />
        <button
          type="button"
          class="ghost"
          aria-label="Remove {name}"
          on.click={_ = @limits.remove(i)}
        >
          "Remove"
        </button>
      </div>
    }
    <div class="row">
      for kind in @addable {
        <button
          type="button"
          class="small"
          aria-label="Add {kind.details.name}"
          on.click={@limits.add().kind_id.set(kind.id)}
        >
          <Icon name={icons.plus}/>{kind.details.name}
        </button>
      }
    </div>
    children()
  </fieldset>
}
