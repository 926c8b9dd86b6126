// Asking for a test. It shows what the kept water could answer before the person asks.
import router
import time
import ../../share/singapore
import ../../share/wording { age_limit, milliliters }
import ../../src/asking { DayChoice, MethodChoice, PointChoice }
import ./layout { Shell }
import ./parts { Heading }
import ./progress { OutlookLine }

view AskScreen(edit point: Text = "", edit day: time.Date? = none) at "/ask" in Shell {
  live choices = await Server.asking.choices(@point, @day)
  live chosen_day = @day else @choices.today
  live chosen = @choices.points.first_where(it => it.id == @point)

  // This fixes the day too, so that it doesn't move on if midnight passes while they type.
  fn choose(point_id: Text) { (@point, @day) = (point_id, some(@chosen_day)) }

  <Heading title="Ask for a test" detail="Choose the water, and see what it can still tell you."/>
  if @choices.points.is_empty() or @choices.methods.is_empty() {
    <p class="empty">"The laboratory hasn't listed its sampling points and tests yet."</p>
  } else {
    <div class="stack step">
      <h2>"Which sampling point?"</h2>
      <div class="point-choices" role="group" aria-label="Sampling point">
        for choice in @choices.points {
          <button
            class="plain"
            aria-label={choice.name}
            aria-pressed={choice.id == @point}
            on.click={choose(choice.id)}
          >
            <strong>{choice.name}</strong><small>{choice.description}</small>
          </button>
        }
      </div>
    </div>
    if @chosen is some(chosen) {
      <div class="stack step">
        <h2>"Which day?"</h2>
        <div class="days" role="group" aria-label="The past week">
          for choice in @choices.days {
            <DayButton
              choice={choice}
              aria-pressed={choice.day == @chosen_day}
              on.click={@day = choice.day}
            />
          }
        </div>
        <label class="other-day">
          "Or another day"
          <input type="date" max={@choices.today} value={@chosen_day} on.change={@day = value}/>
        </label>
      </div>
      <AskForm point={chosen} day={@chosen_day} methods={@choices.methods}/>
    }
  }
}

view DayButton(choice: DayChoice, ...button) {
  <button class="plain" class.has-water={choice.bottle_count > 0} ...>
    <strong>{singapore.short_day(choice.day)}</strong>
    <small>
      if choice.bottle_count == 0 {
        "No bottles"
      } else {
        "{choice.bottle_count.with_noun("bottle", "bottles")}"
      }
    </small>
  </button>
}

view AskForm(point: PointChoice, day: time.Date, methods: List<MethodChoice>) {
  <form
    class="step"
    on.submit={
      // allow(unchecked-edit): This adds a request, and replaces nothing.
      id = await Server.asking.ask(point.id, day, form)
      form.reset()
      router.push("/requests/{id}")
    }
  >
    <h2>"Which test?"</h2>
    <fieldset name="method_id" class="test-choices" aria-label="Test">
      for method in methods { <MethodCard method={method}/> }
    </fieldset>
    if methods.any(method => method.outlook is not :possible(_)) {
      <small class="muted">
        "You can ask for any of these. The laboratory may have a bottle that it hasn't logged yet."
      </small>
    }
    <div class="ask-ending stack">
      <div>
        <label>
          "What do you want to find out?"
          <textarea
            name="question"
            placeholder="Conductivity rose at about 03:00. Did anything get through?"
          ></textarea>
        </label>
      </div>
      <label><input type="checkbox" name="is_urgent"/>"It's urgent"</label>
      <div class="row">
        <button class="primary">"Send to the laboratory"</button>
        <span class="muted">"{point.name}, {singapore.day_text(day)}"</span>
      </div>
    </div>
  </form>
}

view MethodCard(method: MethodChoice) {
  <label class="choice" class.unlikely={method.outlook is not :possible(_)}>
    <input type="radio" name="method_id" value={method.id} aria-label={method.name} required/>
    <span class="choice-words">
      <strong>{method.name}</strong>
      for limit in method.limits {
        <small>
          "{limit.kind}: {milliliters(method.volume)}, within {age_limit(limit.max_age_hours)}"
        </small>
      }
      <OutlookLine outlook={method.outlook}/>
    </span>
  </label>
}
