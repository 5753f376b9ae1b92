// The text that describes a run.
import unicode
import ./address { Address, WorkerId }
import ./events { District, Millis, format_time }
import ./rush { Rush }
import ./simulation { Simulation }

pub fn describe(simulation: Simulation) -> Text {
  sections = [
    timeline(simulation.rushes()),
    districts(simulation),
    workers(simulation),
    faults(simulation),
  ]
  sections.filter(section => not section.is_empty()).join("\n")
}

fn timeline(rushes: [Rush]) -> Text {
  if rushes.is_empty() { return "" }
  var changes = List<(Millis, District, Text)>()
  for rush in rushes {
    district = rush.id.district
    for index, recruitment in rush.recruitments {
      verb = if index == 0 { "recruited" } else { "added" }
      changes.push((recruitment.at, district, "{verb} {labels(recruitment.helpers)}"))
    }

    if rush.withdrawal is some(withdrawal) {
      changes.push((withdrawal.at, district, "withdrew {labels(withdrawal.helpers)}"))
    }
  }

  var rows: List<List<Text>> = [["time", "district", "helpers"]]
  for (at, district, change) in changes.sorted_by(change => change.0) {
    rows.push([format_time(at), district, change])
  }

  unicode.format_table(rows, [:right])
}

fn districts(simulation: Simulation) -> Text {
  under_way = simulation.rushes().filter(rush => rush.withdrawal is none)
  helpers = Map.of(under_way, rush => (rush.id.district, rush.helpers))
  var rows: List<List<Text>> = [["district", "waiting", "workers"]]
  for (district, waiting) in simulation.waiting().into_list().sorted() {
    var holders = labels([simulation.layout.home(district)])
    if helpers.get(district) is some(ids) { holders += " + {labels(ids)}" }
    rows.push([district, "{waiting}", holders])
  }

  unicode.format_table(rows, [:left, :right])
}

fn workers(simulation: Simulation) -> Text {
  var rows: List<List<Text>> = [["worker", "waiting", "events", "peak", "merged"]]
  has_capacity = simulation.policy.capacity is not none
  if has_capacity { rows[0].push("over") }
  for id in 0..simulation.layout.workers {
    worker = simulation.worker(id)
    var numbers: List<Int> = [
      worker.waiting().values().sum(),
      worker.load.events,
      worker.load.peak,
      worker.load.merged,
    ]
    if has_capacity { numbers.push(worker.load.windows_over.size) }
    rows.push([labels([id])] + numbers.map(number => "{number}"))
  }

  unicode.format_table(rows, [:left, :right, :right, :right, :right, :right])
}

fn faults(simulation: Simulation) -> Text {
  network = simulation.network
  "packets: {network.sent} sent, {network.lost} lost, {network.repeated} repeated\n"
    + "restarts: {simulation.restarts}\n"
}

fn labels(ids: [WorkerId]) -> Text { ids.map(id => Address.worker(id).label()).join(" ") }
