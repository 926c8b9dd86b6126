// Asking for a test. It shows what the kept water could answer before the person asks.
import router
import time
import ../../share/singapore
import ../../share/wording { age_limit, milliliters }
import ../../src/asking { Choices, DayChoice, MethodChoice }
import ./layout { Shell }
import ./parts { Heading }
import ./progress { OutlookLine }

view AskScreen(edit point: Text = "", edit day: time.Date? = none) at "/ask" in Shell {
  live choices = await Server.asking.choices(@point, @day)

  <Heading title="Ask for a test" detail="Choose the water, and see what it can still tell you."/>
  if @choices.points.is_empty() or @choices.methods.is_empty() {
    <p class="empty">"The laboratory hasn't listed its sampling points and tests yet."</p>
  } else {
    <section class="stack">
      <h2>"Which water?"</h2>
      <div class="water-choice">
        <label>
          "Sampling point"
          <select value={@choices.point_id} on.change={@point = value}>
            for choice in @choices.points { <option value={choice.id}>{choice.name}</option> }
          </select>
        </label>
        <label>
          "Day sampled"
          <input type="date" max={@choices.today} value={@choices.day} on.change={@day = value}/>
        </label>
      </div>
      <div class="days" role="group" aria-label="The past week">
        for choice in @choices.days {
          <DayButton
            choice={choice}
            aria-pressed={choice.day == @choices.day}
            on.click={@day = choice.day}
          />
        }
      </div>
    </section>
    <AskForm choices={@choices}/>
  }
}

view DayButton(choice: DayChoice, ...button) {
  <button class="plain" class.has-water={choice.bottle_count > 0} ...>
    <strong>{singapore.short_day(choice.day)}</strong>
    <small>
      if choice.bottle_count == 0 {
        "No bottles"
      } else {
        "{choice.bottle_count.with_noun("bottle", "bottles")}"
      }
    </small>
  </button>
}

view AskForm(choices: Choices) {
  <form
    on.submit={
      id = await Server.asking.ask(choices.point_id, choices.day, form)
      form.reset()
      router.push("/requests/{id}")
    }
  >
    <h2>"Which test?"</h2>
    <fieldset name="method_id" class="test-choices" aria-label="Test">
      for method in choices.methods { <MethodCard method={method}/> }
    </fieldset>
    if choices.methods.any(method => method.outlook is not :possible(_)) {
      <small class="muted">
        "You can ask for any of these. The laboratory may have a bottle that it hasn't logged yet."
      </small>
    }
    <div class="ask-ending stack">
      <div>
        <label>
          "What do you want to find out?"
          <textarea
            name="question"
            placeholder="Conductivity rose at about 03:00. Did anything get through?"
          ></textarea>
        </label>
      </div>
      <label><input type="checkbox" name="is_urgent"/>"It's urgent"</label>
      <div><button class="primary">"Send to the laboratory"</button></div>
    </div>
  </form>
}

view MethodCard(method: MethodChoice) {
  <label class="choice" class.unlikely={method.outlook is not :possible(_)}>
    <input type="radio" name="method_id" value={method.id} aria-label={method.name} required/>
    <span class="choice-words">
      <strong>{method.name}</strong>
      <small>"{milliliters(method.volume)}, within {age_limit(method.max_age_hours)}"</small>
      <OutlookLine outlook={method.outlook}/>
    </span>
  </label>
}
