// Asking for a test. It shows what the kept water could answer before the person asks.
import router
import time
import ../../share/singapore
import ../../share/wording { age_limit, day_to_come, milliliters }
import ../../src/asking { DayChoice, MethodChoice, PointChoice }
import ./layout { Shell }
import ./parts { Heading, SubmitButton }
import ./progress { OutlookLine }

// `day` is none while its field is empty, half typed or not a real day.
view AskScreen(edit point: Text = "", edit day: time.Date? = none) at "/ask" in Shell {
  live choices = await Server.asking.choices(@point, @day)
  live chosen = @choices.points.first_where(it => it.id == @point)

  // The day is set once, as its field appears, so it doesn't move on if midnight passes.
  task begin_with_today {
    run while @chosen is not none
    if @day is none { @day = @choices.today }
  }

  <Heading title="Ask for a test" detail="Choose the water, and see what it can still tell you."/>
  if @choices.points.is_empty() or @choices.methods.is_empty() {
    <p class="empty">"The laboratory hasn't listed its sampling points and tests yet."</p>
  } else {
    <div class="stack step">
      <h2>"Which sampling point?"</h2>
      <div class="point-choices" role="group" aria-label="Sampling point">
        for choice in @choices.points {
          <button
            class="plain"
            aria-label={choice.name}
            aria-pressed={choice.id == @point}
            on.click={@point = choice.id}
          >
            <strong>{choice.name}</strong><small>{choice.description}</small>
          </button>
        }
      </div>
    </div>
    if @chosen is some(chosen) {
      <div class="stack step">
        <h2>"Which day?"</h2>
        <div class="days" role="group" aria-label="The past week">
          for choice in @choices.days {
            <DayButton
              choice={choice}
              aria-pressed={choice.day == @day}
              on.click={@day = choice.day}
            />
          }
        </div>
        <DayField day={edit @day} today={@choices.today}/>
      </div>
      <AskForm point={chosen} day={@day} methods={@choices.methods}/>
    }
  }
}

view DayButton(choice: DayChoice, ...button) {
  <button class="plain" class.has-water={choice.bottle_count > 0} ...>
    <strong>{singapore.short_day(choice.day)}</strong>
    <small>
      if choice.bottle_count == 0 {
        "No bottles"
      } else {
        "{choice.bottle_count.with_noun("bottle", "bottles")}"
      }
    </small>
  </button>
}

// This belongs to the form below, which sends just what's in it. Enter here doesn't send that.
view DayField(edit day: time.Date?, today: time.Date) {
  live problem: Str? = match @day {
    none => "That isn't a valid day. Type one in full, or press one of the week's."
    some(typed) => if typed > today { day_to_come } else { none }
  }

  <label class="other-day">
    "Or another day"
    <input
      type="date"
      form="ask"
      name="day"
      max={today}
      value={edit @day}
      form-problem={@problem}
      on.keydown.enter.prevent={}
    />
  </label>
}

view AskForm(point: PointChoice, day: time.Date?, methods: List<MethodChoice>) {
  <form
    id="ask"
    class="step"
    on.submit={
      // allow(unchecked-edit): This adds a request, and replaces nothing.
      id = await Server.asking.ask(point.id, form)
      form.reset()
      router.push("/requests/{id}")
    }
  >
    <h2>"Which test?"</h2>
    <fieldset name="method_id" class="test-choices" aria-label="Test">
      for method in methods { <MethodCard method={method} has_day={day is not none}/> }
    </fieldset>
    if methods.any(method => method.outlook is not :possible(_)) {
      <small class="muted">
        "You can ask for any of these. The laboratory may have a bottle that it hasn't logged yet."
      </small>
    }
    <div class="ask-ending stack">
      <div>
        <label>
          "What do you want to find out?"
          <textarea
            name="question"
            placeholder="Conductivity rose at about 03:00. Did anything get through?"
          ></textarea>
        </label>
      </div>
      <label><input type="checkbox" name="is_urgent"/>"It's urgent"</label>
      <div class="row">
        <SubmitButton>"Send to the laboratory"</SubmitButton>
        <span class="muted">"{point.name}, {day.map(singapore.day_text) else "no valid day"}"</span>
      </div>
    </div>
  </form>
}

view MethodCard(method: MethodChoice, has_day: Bool) {
  <label
    class="choice"
    class.no-day={not has_day}
    class.unlikely={has_day and method.outlook is not :possible(_)}
  >
    <input type="radio" name="method_id" value={method.id} aria-label={method.name} required/>
    <span class="choice-words">
      <strong>{method.name}</strong>
      for limit in method.limits {
        <small>
          "{limit.kind}: {milliliters(method.volume)}, within {age_limit(limit.max_age_hours)}"
        </small>
      }
      <OutlookLine outlook={method.outlook}/>
    </span>
  </label>
}
