// The forms that log and change a bottle.
import calls { Seen }
import editing { Draft }
import time
import widgets/dialog
import widgets/toasts
import ../../share/wording { milliliters }
import ../../src/bottle_care
import ../../src/bottles { BottleDetails, Mark }
import ../../src/kinds { ListedKind }
import ../../src/points { ListedPoint }
import ./parts { Field, FormButtons, FormDialog }

// The time is left blank on purpose. If it began as now, a slip would make the sample look fresh.
pub view NewBottle(
  kinds: List<ListedKind>,
  points: List<ListedPoint>,
  point_id: Text,
  day: time.Date,
  on.close,
) {
  var first_day = day  // so that the day doesn't move on if midnight passes
  live active_kinds = kinds.filter(it => not it.details.is_retired)
  live active_points = points.filter(it => not it.details.is_retired)
  var draft = Draft<BottleDetails>.blank().preset((edit new) => {
    new.day.set(@first_day)
    if @active_points.any(it => it.id == point_id) { new.point_id.set(point_id) }
    if @active_kinds is [only] { new.kind_id.set(only.id) }
  })

  <FormDialog title="Log a bottle" on.close={on.close()}>
    <form
      edits={edit @draft}
      key={1}
      on.submit={
        _ = await Server.bottles.log(form)
        toasts.show("The bottle has been logged.", kind: :success)
        on.close()
      }
    >
      <BottleFields draft={edit @draft} kinds={@active_kinds} points={@active_points}/>
      <FormButtons submit="Save" on.close={on.close()}/>
    </form>
  </FormDialog>
}

view BottleFields(
  edit draft: Draft<BottleDetails>,
  kinds: List<ListedKind>,
  points: List<ListedPoint>,
) {
  <div class="field-pair">
    <Field label="Label" value={edit @draft.label} autocomplete="off" required/>
    <div>
      <label>
        "Sampling point"
        <select value={edit @draft.point_id} required>
          <option value="">"Choose…"</option>
          for point in points { <option value={point.id}>{point.details.name}</option> }
        </select>
      </label>
    </div>
    <Field label="Day collected" type="date" value={edit @draft.day} required/>
    <Field label="Time collected (Singapore)" type="time" value={edit @draft.time_of_day} required/>
    <div>
      <label>
        "Kind of bottle"
        <select value={edit @draft.kind_id} required>
          <option value="">"Choose…"</option>
          for kind in kinds { <option value={kind.id}>{kind.details.name}</option> }
        </select>
      </label>
    </div>
    <Field label="Volume kept (mL)" inputmode="numeric" value={edit @draft.volume} required/>
    <Field label="Where it's stored" value={edit @draft.shelf} placeholder="Fridge 2, top shelf"/>
  </div>
}

pub view BottleEditor(
  id: Text,
  details: BottleDetails,
  was_ever_promised: Bool,
  is_discarded: Bool,
  kinds: List<ListedKind>,
  points: List<ListedPoint>,
  on.close,
) {
  var draft = Draft.of(details)

  <FormDialog title="Correct the details" on.close={on.close()}>
    <form
      edits={edit @draft}
      key={id}
      on.submit={
        await Server.bottle_care.correct(id, form)
        on.close()
      }
    >
      if is_discarded {
        <p class="muted">
          "This bottle has been discarded. Only its time can be corrected, to an earlier one on the same day."
        </p>
        <Field
          label="Time collected (Singapore)"
          type="time"
          value={edit @draft.time_of_day}
          required
        />
      } else {
        <BottleFields
          draft={edit @draft}
          kinds={kinds.filter(it => not it.details.is_retired or it.id == details.kind_id)}
          points={points.filter(it => not it.details.is_retired or it.id == details.point_id)}
        />
      }
      if was_ever_promised {
        <p class="alert warning">
          "Water from this bottle has been promised, so its kind is fixed, and its time can only be made earlier. That can't be undone."
        </p>
      }
      <FormButtons submit="Save" on.close={on.close()}/>
    </form>
  </FormDialog>
}

pub view MeasureForm(seen: Seen<Mark>, on.close) {
  <FormDialog title="Measure what's left" on.close={on.close()}>
    <form
      on.submit={
        await Server.bottle_care.measure(seen, form)
        on.close()
      }
    >
      <p class="muted">"The log says {milliliters(seen.value.left)}, counting what's promised."</p>
      <Field label="In the bottle now (mL)" name="left" inputmode="numeric" required/>
      <Field
        label="What happened?"
        name="reason"
        placeholder="Spilled, or used for a routine test"
      />
      <FormButtons submit="Save" on.close={on.close()}/>
    </form>
  </FormDialog>
}

pub fn confirm_discard(what: Str, marks: [Mark]) -> Bool {
  detail = if marks.any(mark => mark.wanted_by > 0) {
    "A request that's waiting could still use this water."
  } else {
    "No request that's waiting could use this water."
  }

  await dialog.confirm(
    "Discard {what}?",
    detail: detail,
    accept: "Yes, discard",
    is_destructive: true,
  )
}
