// A restaurant's drums at a glance.
import icons { Icon }
import ../../src/status { Status }
import ./entry_forms { LevelButton }
import ./gauges { DrumPicture, UrgencyBadge }
import ./wording

pub view DrumCards(drums: List<Status>) {
  if drums.is_empty() { <p class="empty">"There's no drum here at the moment."</p> }
  <ul class="cards">
    for drum in drums.sorted_by(it => it.urgency is :retired) { <DrumCard drum={drum}/> }
  </ul>
}

view DrumCard(drum: Status) {
  <li class="card drum-card">
    <DrumPicture percent={wording.percent_full(drum)}/>
    <div class="summary">
      <div class="row">
        <h3><a href="/drums/{drum.id}">{drum.label}</a></h3>
        <UrgencyBadge drum={drum}/>
      </div>
      if drum.urgency is not :retired { <p class="outlook">{wording.outlook(drum)}</p> }
      if drum.forecast is not none {
        <p class="muted">"About {wording.contents(drum)} of {wording.liters(drum.size)}"</p>
      }
      <p class="muted">{wording.latest_reading(drum)}</p>
      if drum.truck_due is some(day) {
        <p class="success truck">
          <Icon name={icons.truck}/>
          "The truck is due {wording.when_due(day, drum.as_of)}"
        </p>
      }
    </div>
    <div class="row foot">
      if drum.urgency is not :retired {
        <LevelButton drum={drum} aria-label="Report the level of {drum.label}"/>
      }
      <a class="button ghost end" href="/drums/{drum.id}" aria-label="History of {drum.label}">
        "History"
      </a>
    </div>
  </li>
}
