// The dispatcher's screen: the next list, and the drums that it leaves.
import icons { Icon }
import locale
import ../../src/plan { Plan }
import ../../src/planning { Line }
import ../../src/sending
import ./first_steps { FirstSteps }
import ./layout { Shell }
import ./plan_note { last_day_of_warning }
import ./plan_table { PlanTable }
import ./send_list { SendButton, SentNotice }
import ./truck_load { load_of, room_to_spare }
import ./truck_picture { TruckPicture }
import ./wording
import ../../src/account
import ../../src/restaurants

view PlanScreen() at "/tomorrow" in Shell {
  live me = await Server.account.me()
  live customers = await Server.restaurants.list()
  live next = await Server.plan.tomorrow()
  live sent = await Server.sending.sent()
  live proposal = @next.proposal
  live manifest = send_list.manifest_of(@next)
  live heading = if wording.is_tomorrow(@next.day, @next.today) {
    "Tomorrow's truck"
  } else {
    "{locale.date(@next.day, :weekday)}'s truck"
  }

  <title>{@heading}</title>
  <header>
    <hgroup><h1>{@heading}</h1><p>{locale.date(@next.day, :full)}</p></hgroup>
    <SendButton manifest={@manifest} sent={@sent}/>
  </header>
  if @customers.is_empty() {
    <FirstSteps is_admin={@me.is_admin}/>
    return
  }

  if @sent is some(sent) { <SentNotice manifest={@manifest} sent={sent}/> }
  <Load next={@next}/>
  if not @proposal.at_risk.is_empty() { <RiskWarning lines={@proposal.at_risk}/> }

  <PlanTable
    id="stops"
    title="Proposed list"
    next={@next}
    lines={@proposal.stops}
    are_stops={true}
    empty="No drum is on the list."
  >
    "The most urgent comes first, and the list stops when the next drum wouldn't fit. A restaurant's other drums go along in the room that's left, but none that could wait does while a drum at risk has no room."
  </PlanTable>
  <PlanTable id="at-risk" title="Left at risk" next={@next} lines={@proposal.at_risk}>
    "These are full by {wording.long_date(last_day_of_warning(@next))}, or too close to the truck's next call, or were reported high or need a reading. They aren't on the list."
  </PlanTable>
  <PlanTable id="unknown" title="Not enough history" next={@next} lines={@proposal.unknown}>
    "If you add one, the truck keeps room for the whole drum."
  </PlanTable>
  <PlanTable id="can-wait" title="Can wait" next={@next} lines={@proposal.can_wait}>
    "Adding one may push the least urgent drums off the list."
  </PlanTable>
}

view Load(next: Plan) {
  live stops = next.proposal.stops

  <div class="card figures">
    <TruckPicture truck_size={next.truck_size} stops={@stops}/>
    <dl class="stats">
      <div>
        <dt>"Estimated load"</dt>
        <dd>{wording.liters(load_of(@stops))}</dd>
        <dd>"from {@stops.size.with_noun("drum", "drums")}"</dd>
      </div>
      <div>
        <dt>"Room to spare"</dt>
        <dd>{wording.liters(room_to_spare(next))}</dd>
        <dd>"of {wording.liters(next.truck_size)}"</dd>
      </div>
    </dl>
  </div>
}

const most_named_in_warning = 4

view RiskWarning(lines: List<Line>) {
  live named = lines[..min(lines.size, most_named_in_warning)].map(line => wording.name(line.drum))

  <div class="alert danger">
    <Icon name={icons.triangle_alert}/>
    <p>
      <a href="#at-risk">"{lines.size.with_noun("drum is", "drums are")} left at risk"</a>
      ": {@named.join("; ")}"
      if lines.size > @named.size { "; and {lines.size - @named.size} more" }
      "."
    </p>
  </div>
}
