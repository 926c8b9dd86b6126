// What can be done to a request at each stage, apart from accepting it.
import calls
import ../../src/deciding
import ../../src/requests { RequestPage, Ticket }
import ./parts { FormButtons, FormDialog, TextArea }

type Form = decline

pub view Actions(page: RequestPage) {
  live decision = calls.deciding_on(page.ticket)
  live progress = page.request.progress
  var open: Form? = none

  <div class="row actions">
    if page.is_in_lab {
      if @progress is :accepted(_) {
        <button on.click={await Server.deciding.put_back(@decision.seen)}>
          "Return to waiting"
        </button>
      }
      if @progress is :waiting(_) | :accepted(_) {
        <button on.click={@open = :decline}>"Decline"</button>
      }
    }
  </div>
  if @open is some(:decline) {
    <FormDialog title="Decline this request" on.close={@open = none}>
      <form
        on.submit={
          await Server.deciding.decline(@decision.seen, form)
          @open = none
        }
      >
        <TextArea label="Why? {page.request.asker} will read this." name="reason" required/>
        <FormButtons submit="Decline it" on.close={@open = none}/>
      </form>
    </FormDialog>
  }
}
