// Sending the next list, and saying whether the drivers have the latest one.
import calls
import icons { Icon }
import ../../src/plan { Plan }
import ../../src/sending { Manifest, Sent }
import ./wording

pub fn manifest_of(next: Plan) -> Manifest {
  Manifest {
    day: next.day,
    stops: next.proposal.stops.map(stop => (stop.drum.id, Int(stop.liters))),
  }
}

pub view SendButton(manifest: Manifest, sent: Sent?) {
  live decision = calls.deciding_on(manifest)

  if manifest.stops.is_empty() or sent?.manifest == manifest { return }
  <button class="primary" on.click={await Server.sending.send(@decision.seen)}>
    <Icon name={icons.send}/>
    if sent is none { "Send to the drivers" } else { "Send the new list" }
  </button>
}

pub view SentNotice(manifest: Manifest, sent: Sent) {
  live decision = calls.deciding_on(sent)
  live is_current = sent.manifest == manifest
  live drums = sent.manifest.stops.size.with_noun("drum", "drums")
  live load = wording.liters(sent.manifest.stops.sum(stop => stop.1))

  <div class="alert" class.success={@is_current} class.warning={not @is_current} role="status">
    <div class="row">
      <p>
        "{sent.sender} sent the drivers {@drums}, for {@load}."
        if not @is_current { <strong>" The proposal has changed since."</strong> }
      </p>
      <button class="small end" on.click={await Server.sending.take_back(@decision.seen)}>
        "Take it back"
      </button>
    </div>
  </div>
}
