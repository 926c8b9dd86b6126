// The first screen: the laboratory's work, or an operator's own requests.
import icons { Icon }
import ../../share/deadlines { soon_hours }
import ../../share/singapore
import ../../src/desk { LabDesk, PlantDesk, Setup, Undecided }
import ./layout { Shell }
import ./parts { Heading }
import ./request_card { RequestCard }

view Home() at "/" in Shell {
  live desk = await Server.desk.mine()

  match @desk {
    :lab(work) => <LabHome desk={work}/>
    :plant(own) => <PlantHome desk={own}/>
  }
}

view LabHome(desk: LabDesk) {
  <Heading
    title="Follow-up desk"
    detail="What's urgent or nearest its age limit comes first. Times are Singapore's."
  >
    if desk.setup.has_points {
      <a class="button primary" href="/bottles?logging=true">
        <Icon name={icons.plus}/>"Log a bottle"
      </a>
    }
  </Heading>
  <SetupGuide setup={desk.setup}/>
  <dl class="stats">
    <Figure label="Must start within {soon_hours} hours" count={desk.due_soon} tone="warning"/>
    <Figure
      label="Competing for water"
      count={desk.to_decide.count(it => it.suggestion?.is_contested == true)}
      tone="warning"
    />
    <Figure
      label="No suitable bottle"
      count={desk.to_decide.count(it => it.suggestion is none)}
      tone="danger"
    />
    <Figure
      label="Accepted but missed"
      count={desk.to_start.count(it => it.status is :missed)}
      tone="danger"
    />
  </dl>
  <div class="board">
    <Lane title="To decide" count={desk.to_decide.size} empty="No request is waiting.">
      for card in desk.to_decide key card.request.id {
        <RequestCard request={card.request} shows_asker={true}>
          <Suggestion card={card}/>
        </RequestCard>
      }
    </Lane>
    <Lane title="To start" count={desk.to_start.size} empty="Accepted requests wait here.">
      for request in desk.to_start { <RequestCard request={request} shows_asker={true}/> }
    </Lane>
    <Lane title="Running" count={desk.running.size} empty="No test is running.">
      for request in desk.running { <RequestCard request={request} shows_asker={true}/> }
    </Lane>
  </div>
}

view PlantHome(desk: PlantDesk) {
  <Heading
    title="Your follow-up tests"
    detail="This keeps itself up to date. Times are Singapore's."
  >
    <a class="button primary" href="/ask"><Icon name={icons.plus}/>"Ask for a test"</a>
  </Heading>
  <div class="board">
    <Lane
      title="Waiting for a decision"
      count={desk.waiting.size}
      empty="You have no request waiting."
    >
      for request in desk.waiting { <RequestCard request={request}/> }
    </Lane>
    <Lane title="In the laboratory" count={desk.in_lab.size} empty="Accepted requests show here.">
      for request in desk.in_lab { <RequestCard request={request}/> }
    </Lane>
    <Lane title="Latest answers" count={desk.answered.size} empty="Results show here.">
      for request in desk.answered { <RequestCard request={request}/> }
    </Lane>
  </div>
}

view SetupGuide(setup: Setup) {
  if not (setup.has_points and setup.has_tests and setup.has_bottles and setup.has_colleagues) {
    <div class="card stack setup">
      <h2>"Get the desk ready"</h2>
      <ol>
        <SetupStep is_done={setup.has_points} href="/points">"List the sampling points"</SetupStep>
        <SetupStep is_done={setup.has_tests} href="/tests">"List the tests"</SetupStep>
        <SetupStep is_done={setup.has_bottles} href="/bottles">"Log the kept bottles"</SetupStep>
        <SetupStep is_done={setup.has_colleagues} href="/people">
          "Invite operators and chemists"
        </SetupStep>
      </ol>
    </div>
  }
}

view SetupStep(is_done: Bool, href: Href, children: view()) {
  <li class="fact" class.success={is_done}>
    if is_done {
      <Icon name={icons.circle_check}/><span>children()<span class="sr-only">" (done)"</span></span>
    } else {
      <Icon name={icons.circle}/><a href={href}>children()</a>
    }
  </li>
}

view Figure(label: Str, count: Int, tone: Literal) {
  <div>
    <dt>{label}</dt>
    <dd class={if count > 0 { tone } else { "muted" }}>
      "{count}"
    </dd>
  </div>
}

view Lane(title: Str, count: Int, empty: Str, children: view()) {
  <div class="lane">
    <h2>{title} <span class="muted">" {count}"</span></h2>
    if count == 0 { <p class="empty">{empty}</p> } else { <ul>children()</ul> }
  </div>
}

view Suggestion(card: Undecided) {
  if card.suggestion is some(best) and card.request.progress is :waiting(:possible(latest)) {
    <span class="fact">
      <Icon name={icons.milk}/>
      "Bottle {best.label} would do"
      if best.start_by < latest.at { ", until {singapore.moment_text(best.start_by)}" }
    </span>
    if best.is_contested {
      <span class="fact warning">
        <Icon name={icons.triangle_alert}/>"Others need the same water"
      </span>
    }
  }
}
