// Small views that several screens use.
import widgets/dialog
import ../../share/wording { age_limit }
import ../../src/kinds { ShownLimit }

// An input and its label. If what's typed is refused, Stet puts the reason after the label, inside
// the div.
pub view Field(label: Str, ...input) {<div><label>{label} <input .../></label></div>}

pub view TextArea(label: Str, ...textarea) {
  <div><label>{label} <textarea ...></textarea></label></div>
}

// The top of a screen. Its children are the screen's buttons.
pub view Heading(title: Str, detail: Str, children: view()) {
  <title>{title}</title>
  <header>
    <hgroup><h1>{title}</h1><p>{detail}</p></hgroup>
    children()
  </header>
}

pub view FormDialog(title: Str, on.close, children: view()) {
  <dialog.AlertDialog class="form-dialog" aria-label={title} on.close={on.close()}>
    <h2>{title}</h2>
    children()
  </dialog.AlertDialog>
}

// A press leaves the focus where it is. As a date field loses that, Chromium turns a half-typed day
// such as 00 into the 1st, which would then be sent unseen.
pub view SubmitButton(children: view()) {
  <button class="primary" on.mousedown.prevent={}>children()</button>
}

// The end of a form that's in a dialog.
pub view FormButtons(submit: Str, on.close) {
  <footer>
    <button type="button" on.click={on.close()}>"Close"</button>
    <SubmitButton>{submit}</SubmitButton>
  </footer>
}

// A table's cell, with a smaller line below.
pub view TwoLines(first: Str, second: Str) {
  <span class="two-lines"><span>{first}</span><small>{second}</small></span>
}

// The kinds of bottle that a test takes, one to a line.
pub view LimitLines(limits: List<ShownLimit>) {
  <span class="limits">
    for limit in limits {
      <span>"{limit.kind}: {age_limit(limit.max_age_hours)}"</span>
    }
  </span>
}
