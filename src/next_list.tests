// How scenes read the next list, send it and take it back, as a dispatcher would.
import calls { Seen }
import test_tabs { BrowserTab, css }
import server/scenarios { TestClient }
import ./plan
import ./sending { Manifest, Sent }

// Gives the list's day, each stop's label and liters, and the labels of the drums left at risk.
pub fn outline(office: TestClient) -> Text {
  next = office.send(Server.plan.tomorrow())
  stops = next.proposal.stops.map(line => "{line.drum.label} {line.liters}").join(", ")
  "March {next.day.day}: {stops} | {next.proposal.at_risk.map(line => line.drum.label).join(", ")}"
}

// Gives each row's drum, when it's full, what it holds tomorrow, and its note.
pub fn rows_in(tab: BrowserTab, list: Str) -> List<Text> {
  tab.texts(css("#{list} tbody td")).chunks(5).map(cells => cells[..4].join(" | "))
}

pub fn current_list(office: TestClient) -> Seen<Manifest> {
  next = office.send(Server.plan.tomorrow())
  Seen.of(Manifest {
    day: next.day,
    stops: next.proposal.stops.map(stop => (stop.drum.id, Int(stop.liters))),
  })
}

pub fn send_list(office: TestClient) { office.send(Server.sending.send(current_list(office))) }

pub fn sent_list(office: TestClient) -> Seen<Sent> {
  Seen.of(office.send(Server.sending.sent()) else panic("no list has been sent"))
}

pub fn take_back(office: TestClient) { office.send(Server.sending.take_back(sent_list(office))) }
