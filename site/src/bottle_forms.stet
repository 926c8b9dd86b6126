// The forms that log and change a bottle.
import editing { Draft }
import widgets/toasts
import ../../share/singapore
import ../../src/bottles { BottleDetails }
import ../../src/points { ListedPoint }
import ./parts { Field, FormButtons, FormDialog }

// The time is left blank on purpose. If it began as now, a slip would make the sample look fresh.
pub view NewBottle(points: List<ListedPoint>, on.close) {
  var today = singapore.day_of(Clock.now())
  var draft = Draft<BottleDetails>.blank().preset((edit new) => new.day.set(@today))

  <FormDialog title="Log a bottle" on.close={on.close()}>
    <form
      edits={edit @draft}
      key={1}
      on.submit={
        _ = await Server.bottles.log(form)
        toasts.show("The bottle has been logged.", kind: :success)
        on.close()
      }
    >
      <BottleFields draft={edit @draft} points={points.filter(it => not it.details.is_retired)}/>
      <FormButtons submit="Save" on.close={on.close()}/>
    </form>
  </FormDialog>
}

view BottleFields(edit draft: Draft<BottleDetails>, points: List<ListedPoint>) {
  <div class="field-pair">
    <Field label="Label" value={edit @draft.label} autocomplete="off" required/>
    <div>
      <label>
        "Sampling point"
        <select value={edit @draft.point_id} required>
          <option value="">"Choose…"</option>
          for point in points { <option value={point.id}>{point.details.name}</option> }
        </select>
      </label>
    </div>
    <Field label="Day collected" type="date" value={edit @draft.day} required/>
    <Field label="Time collected (Singapore)" type="time" value={edit @draft.time_of_day} required/>
    <Field label="Volume kept (mL)" inputmode="numeric" value={edit @draft.volume} required/>
    <Field label="Where it's stored" value={edit @draft.shelf} placeholder="Fridge 2, top shelf"/>
  </div>
}
