// How a request's progress and its deadline are shown.
import icons { Icon }
import ../../share/deadlines
import ../../share/singapore
import ../../share/wording { span }
import ../../src/request_rows { ShownRequest, Status }
import ../../src/samples { Deadline, Outlook }

pub table status_label(status: Status) -> Str {
  :waiting  => "Waiting"
  :accepted => "Accepted"
  :missed   => "Missed"
  :running  => "Running"
  :reported => "Reported"
  :declined => "Declined"
  :canceled => "Canceled"
}

table badge_class(status: Status) -> Literal {
  :waiting or :canceled => "badge"
  :accepted             => "badge primary"
  :missed               => "badge danger"
  :running              => "badge hue-4"
  :reported             => "badge success"
  :declined             => "badge warning"
}

pub view StatusBadge(status: Status) {
  <span class={badge_class(status)}>{status_label(status)}</span>
}

// Draw this wherever a request's result is shown.
pub view LateWarning(request: ShownRequest) {
  if request.was_started_late {
    <span class="fact danger late">
      <Icon name={icons.triangle_alert}/>"Started past the sample's age limit"
    </span>
  }
}

pub view DeadlineLine(deadline: Deadline) {
  live when = singapore.moment_text(deadline.at)

  <span
    class="fact"
    class.danger={deadline.has_passed}
    class.warning={not deadline.has_passed and deadlines.is_soon(deadline.left)}
  >
    <Icon name={icons.clock}/>
    if deadline.has_passed {
      <span>"Had to start by {@when}"</span>
    } else {
      <span>"Start by {@when} " <span class="time-left">"({span(deadline.left)} left)"</span></span>
    }
  </span>
}

pub view OutlookLine(outlook: Outlook) {
  match outlook {
    :possible(deadline) => <DeadlineLine deadline={deadline}/>
    :too_little => <span class="fact danger">
      <Icon name={icons.droplet_off}/>"Not enough water is free"
    </span>
    :too_old => <span class="fact danger">
      <Icon name={icons.timer_off}/>"The kept water is too old"
    </span>
    :wrong_kind => <span class="fact danger">
      <Icon name={icons.milk_off}/>"No bottle of the right kind"
    </span>
    :no_bottle => <span class="fact muted">
      <Icon name={icons.circle_dashed}/>"No bottle from that day"
    </span>
  }
}
