// How a request's progress and its deadline are shown.
import icons { Icon }
import ../../share/singapore
import ../../share/wording { span }
import ../../src/requests { Progress }
import ../../src/samples { Deadline, Outlook }

pub const soon = 4h

pub view StatusBadge(progress: Progress) {
  match progress {
    :waiting(_) => <span class="badge">"Waiting"</span>
    :accepted(deadline) if deadline.has_passed => <span class="badge danger">"Missed"</span>
    :accepted(_) => <span class="badge primary">"Accepted"</span>
    :started(_) => <span class="badge hue-4">"Running"</span>
    :reported(_, _) => <span class="badge success">"Reported"</span>
    :declined(_) => <span class="badge warning">"Declined"</span>
    :canceled(_, _) => <span class="badge">"Canceled"</span>
  }
}

pub view DeadlineLine(deadline: Deadline) {
  live when = singapore.moment_text(deadline.at)

  <span
    class="fact"
    class.danger={deadline.has_passed}
    class.warning={not deadline.has_passed and deadline.left < soon}
  >
    <Icon name={icons.clock}/>
    if deadline.has_passed {
      <span>"Had to start by {@when}"</span>
    } else {
      <span>"Start by {@when} " <span class="time-left">"({span(deadline.left)} left)"</span></span>
    }
  </span>
}

pub view OutlookLine(outlook: Outlook) {
  match outlook {
    :possible(deadline) => <DeadlineLine deadline={deadline}/>
    :too_little => <span class="fact danger">
      <Icon name={icons.droplet_off}/>"Not enough water is free"
    </span>
    :too_old => <span class="fact danger">
      <Icon name={icons.timer_off}/>"The kept water is too old"
    </span>
    :no_bottle => <span class="fact muted">
      <Icon name={icons.circle_dashed}/>"No bottle from that day"
    </span>
  }
}
