// The tests that the laboratory offers.
import editing { Draft }
import icons { Icon }
import text_search
import extra/data_table
import ../../share/wording { milliliters }
import ../../src/kinds { ListedKind }
import ../../src/methods { Limit, ListedMethod, MethodDetails }
import ./layout { Shell }
import ./parts { EditButton, Field, FormButtons, FormDialog, Heading, HistoryButton, LimitLines }
import ./timeline { HistoryDialog }

view MethodsScreen() at "/tests" in Shell {
  live methods = await Server.methods.list()
  live kinds = await Server.kinds.list()
  live columns = [
    data_table.column("details.name", "Test"),
    data_table.column("details.volume", "Volume needed"),
    data_table.column("longest_limit", "Maximum sample age"),
    data_table.column("details.unit", "Result unit"),
    data_table.column("history", "Changes", has_data: false),
    data_table.actions_column("Edit"),
  ]
  live table = data_table.table(@methods, row => row.id, @columns, default_sort: "details.name")
  var is_adding = false
  var edited_id: Text? = none
  var history_id: Text? = none

  <Heading
    title="Tests"
    detail="How much water each test takes, from which kinds of bottle, and how old that may be."
  >
    <button class="primary" on.click={@is_adding = true}>
      <Icon name={icons.plus}/>"Add a test"
    </button>
  </Heading>
  <data_table.Table table={@table} label="Tests" empty="Add the tests that operators may ask for.">
    view cell(row, field) {
      match field {
        "details.name" => {
          <strong>{row.details.name}</strong>
          if row.details.is_retired { <span class="badge">"Retired"</span> }
        }
        "details.volume" => "{milliliters(row.details.volume)}"
        "longest_limit" => <LimitLines limits={row.limits}/>
        "history" => <HistoryButton name={row.details.name} on.click={@history_id = copy row.id}/>
        "actions" => <EditButton name={row.details.name} on.click={@edited_id = copy row.id}/>
        else => "{row.details.unit}"
      }
    }
  </data_table.Table>
  <data_table.Footer table={@table}/>
  if @is_adding {
    <NewMethod kinds={@kinds} on.close={@is_adding = false}/>
  }
  if @methods.first_where(row => row.id == @edited_id) is some(row) {
    <MethodEditor row={row} kinds={@kinds} on.close={@edited_id = none}/>
  }
  if @methods.first_where(row => row.id == @history_id) is some(row) {
    <MethodHistory row={row} on.close={@history_id = none}/>
  }
}

view MethodHistory(row: ListedMethod, on.close) {
  live entries = Server.methods.changes(row.id)

  <HistoryDialog name={row.details.name} entries={@entries} on.close={on.close()}/>
}

view NewMethod(kinds: List<ListedKind>, on.close) {
  var draft = Draft<MethodDetails>.blank().preset((edit new) => {
    if kinds.filter(it => not it.details.is_retired) is [only] {
      new.limits.add().kind_id.set(only.id)
    }
  })

  <FormDialog title="Add a test" on.close={on.close()}>
    <form
      edits={edit @draft}
      key={1}
      on.submit={
        _ = await Server.methods.add(form)
        on.close()
      }
    >
      <MethodFields draft={edit @draft} kinds={kinds}/>
      <FormButtons submit="Save" on.close={on.close()}/>
    </form>
  </FormDialog>
}

view MethodEditor(row: ListedMethod, kinds: List<ListedKind>, on.close) {
  var draft = Draft.of(row.details)

  <FormDialog title="Edit a test" on.close={on.close()}>
    <form
      edits={edit @draft}
      key={row.id}
      on.submit={
        await Server.methods.update(row.id, form)
        on.close()
      }
    >
      <MethodFields draft={edit @draft} kinds={kinds}>
        <small class="muted">
          "A new age limit applies at once to every request that hasn't been started. Once a test has been asked for, only the lab manager can add a kind or lengthen a limit."
        </small>
      </MethodFields>
      <label><input type="checkbox" checked={edit @draft.is_retired}/>"Retired"</label>
      <small class="muted">"Nobody can ask for a retired test."</small>
      <FormButtons submit="Save" on.close={on.close()}/>
    </form>
  </FormDialog>
}

// Its children go below the limits.
view MethodFields(edit draft: Draft<MethodDetails>, kinds: List<ListedKind>, children: view()) {
  <Field label="Name" value={edit @draft.name} placeholder="Total organic carbon" required/>
  <div class="field-pair">
    <Field label="Volume needed (mL)" inputmode="numeric" value={edit @draft.volume} required/>
    <Field label="Result unit" value={edit @draft.unit} placeholder="mg/L"/>
  </div>
  <LimitFields limits={edit @draft.limits} kinds={kinds}>children()</LimitFields>
}

view LimitFields(edit limits: Draft<List<Limit>>, kinds: List<ListedKind>, children: view()) {
  live addable = kinds
    .filter(
      kind => not kind.details.is_retired and not @limits.any(it => it.kind_id.text() == kind.id)
    )
    .sorted_by(kind => text_search.fold(kind.details.name))

  <fieldset class="limit-fields">
    <legend>"Kinds of bottle, and the maximum sample age in each"</legend>
    for i, limit in @limits {
      name = kinds.first_where(it => it.id == limit.kind_id.text())?.details.name else ""
      <div class="limit-field">
        <Field
          label="{name} (hours)"
          inputmode="numeric"
          value={edit @limits[i].max_age_hours}
          required
        />
        <button
          type="button"
          class="ghost"
          aria-label="Remove {name}"
          on.click={_ = @limits.remove(i)}
        >
          "Remove"
        </button>
      </div>
    }
    <div class="row">
      for kind in @addable {
        <button
          type="button"
          class="small"
          aria-label="Add {kind.details.name}"
          on.click={@limits.add().kind_id.set(kind.id)}
        >
          <Icon name={icons.plus}/>{kind.details.name}
        </button>
      }
    </div>
    children()
  </fieldset>
}
