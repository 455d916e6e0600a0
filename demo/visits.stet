// Groups a camera's sightings into visits, shows each as it changes, and restarts halfway through.

import json { Json }
import windows { Checkpoint, Options, Output, Trigger, Windows }

type Species = badger | fox
data Sighting { species: Species, minute: Int, animals: Int }
data Visit { most_animals: Int }

Species is Json
Visit is Json

type Visits = Windows<Species, Sighting, Visit>

fn visit_of(sighting: Sighting) -> Visit { Visit { most_animals: sighting.animals } }

fn merge_visits(edit visit: Visit, other: Visit) {
  visit.most_animals = max(visit.most_animals, other.most_animals)
}

fn record(edit visits: Visits, sighting: Sighting) {
  time = Moment.epoch() + sighting.minute * 1m
  if visits.add(sighting.species, time, sighting) is :handed_back(missed, reason) {
    Console.print("! {missed.species} at minute {missed.minute}: {reason.message}")
  }

  visits.advance_watermark(time)
  for output in visits.take_outputs() { show(output) }
}

fn show(output: Output<Species, Visit>) {
  (sign, visit) = match output {
    :result(given) => ("+", given)
    :retraction(given) => ("-", given)
  }

  minutes = "{visit.window.start.seconds() / 60}..{visit.window.end.seconds() / 60}"
  Console.print("{sign} {visit.key} {minutes}, up to {visit.value.most_animals} ({visit.timing})")
}

fn main() {
  trigger = Trigger { on_watermark: true }
  options = Options { shape: :session(10m), allowed_lateness: 30m, trigger }
  var visits = Visits.new(options, visit_of, merge_visits)
  record(edit visits, Sighting { species: :fox, minute: 0, animals: 1 })
  record(edit visits, Sighting { species: :fox, minute: 16, animals: 2 })
  record(edit visits, Sighting { species: :badger, minute: 30, animals: 1 })

  saved = json.encode(visits.checkpoint())
  Console.print("restarting")
  visits = Visits.restore(json.decode<Checkpoint<Species, Visit>>(saved), visit_of, merge_visits)

  // This shows that the fox's two visits were one.
  record(edit visits, Sighting { species: :fox, minute: 8, animals: 3 })
  record(edit visits, Sighting { species: :badger, minute: -5, animals: 1 })
  visits.finish()
  for output in visits.take_outputs() { show(output) }
}
