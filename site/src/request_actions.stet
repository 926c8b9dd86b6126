// What can be done to a request at each stage, apart from accepting it.
import calls { Seen }
import widgets/dialog
import ../../share/wording { milliliters }
import ../../src/deciding
import ../../src/request_rows { ShownRequest }
import ../../src/requests { RequestPage }
import ../../src/tickets { Ticket }
import ../../src/testing
import ./parts { Field, FormButtons, FormDialog, TextArea }

type Form = decline | report | cancel

pub view Actions(page: RequestPage) {
  live decision = calls.deciding_on(page.ticket)
  live request = page.request
  live progress = @request.progress
  live is_running = @progress is :started(_)
  live is_unstarted = @progress is :waiting(_) | :accepted(_)
  var open: Form? = none

  <div class="row actions">
    if page.is_in_lab {
      if @progress is :accepted(deadline) {
        if not deadline.has_passed {
          <button
            class="primary"
            on.click={
              if await confirm_start(@request) { await Server.testing.start(@decision.seen) }
            }
          >
            "Start the test"
          </button>
        }
        <button on.click={await Server.deciding.put_back(@decision.seen)}>
          "Return to waiting"
        </button>
      }
      if @is_unstarted { <button on.click={@open = :decline}>"Decline"</button> }
      if @is_running {
        <button class="primary" on.click={@open = :report}>"Enter the result"</button>
      }
      if @progress is :reported(_, _) {
        <button on.click={@open = :report}>"Correct the result"</button>
      }
    }
    if @is_running or (@is_unstarted and page.is_own) {
      <button on.click={@open = :cancel}>"Cancel the request"</button>
    }
  </div>
  match @open {
    some(:decline) => <DeclineForm
      request={@request}
      seen={@decision.seen}
      on.close={@open = none}
    />
    some(:report) => <ReportForm request={@request} seen={@decision.seen} on.close={@open = none}/>
    some(:cancel) => <CancelForm
      is_own={page.is_own}
      request={@request}
      seen={@decision.seen}
      on.close={@open = none}
    />
    none => {}
  }
}

fn confirm_start(request: ShownRequest) -> Bool {
  water = "{milliliters(request.volume)} from bottle {request.bottle else ""}"
  await dialog.confirm(
    "Start {request.method} now?",
    detail: "This takes {water}. It won't come back if the test is canceled.",
    accept: "Start it",
    decline: "Not yet",
  )
}

view DeclineForm(request: ShownRequest, seen: Seen<Ticket>, on.close) {
  <FormDialog title="Decline this request" on.close={on.close()}>
    <form
      on.submit={
        await Server.deciding.decline(seen, form)
        on.close()
      }
    >
      <TextArea label="Why? {request.asker} will read this." name="reason" required/>
      <FormButtons submit="Decline it" on.close={on.close()}/>
    </form>
  </FormDialog>
}

view ReportForm(request: ShownRequest, seen: Seen<Ticket>, on.close) {
  live earlier: (Text, Text) = if request.progress is :reported(reading, comment) {
    (reading, comment)
  } else {
    ("", "")
  }

  live label = if request.unit.is_blank() { "Result" } else { "Result ({request.unit})" }

  <FormDialog title="The result of {request.method}" on.close={on.close()}>
    <form
      on.submit={
        await Server.testing.report(seen, form)
        on.close()
      }
    >
      <Field label={@label} name="reading" value={@earlier.0} autocomplete="off" required/>
      <TextArea label="Comment for {request.asker}" name="comment" value={@earlier.1}/>
      <FormButtons submit="Send the result" on.close={on.close()}/>
    </form>
  </FormDialog>
}

view CancelForm(request: ShownRequest, is_own: Bool, seen: Seen<Ticket>, on.close) {
  live volume = milliliters(request.volume)

  <FormDialog title="Cancel this request" on.close={on.close()}>
    <form
      on.submit={
        await Server.testing.cancel(seen, form)
        on.close()
      }
    >
      match request.progress {
        :started(_) => <p class="alert warning">
          "The test has begun, so its {@volume} won't go back in the bottle."
        </p>
        :accepted(_) => <p>
          "The test hasn't begun, so its {@volume} will be free for other requests."
        </p>
        else => {}
      }
      <TextArea
        label={if is_own { "Why? (optional)" } else { "Why? {request.asker} will read this." }}
        name="reason"
      />
      <FormButtons submit="Cancel it" on.close={on.close()}/>
    </form>
  </FormDialog>
}
