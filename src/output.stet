// The text that describes a run.
import unicode
import ./address { Address }
import ./simulation { Simulation }

pub fn describe(simulation: Simulation) -> Text {
  [districts(simulation), workers(simulation), faults(simulation)].join("\n")
}

fn districts(simulation: Simulation) -> Text {
  var rows: List<List<Text>> = [["district", "waiting", "home"]]
  for (district, waiting) in simulation.waiting().into_list().sorted() {
    rows.push([district, "{waiting}", worker_label(simulation.layout.home(district))])
  }

  unicode.format_table(rows, [:left, :right])
}

fn workers(simulation: Simulation) -> Text {
  var rows: List<List<Text>> = [["worker", "waiting", "events", "peak"]]
  for id in 0..simulation.layout.workers {
    worker = simulation.worker(id)
    numbers = [worker.waiting().values().sum(), worker.load.events, worker.load.peak]
    rows.push([worker_label(id)] + numbers.map(number => "{number}"))
  }

  unicode.format_table(rows, [:left, :right, :right, :right])
}

fn faults(simulation: Simulation) -> Text {
  network = simulation.network
  "packets: {network.sent} sent, {network.lost} lost, {network.repeated} repeated\n"
    + "restarts: {simulation.restarts}\n"
}

fn worker_label(id: Int) -> Text { Address.worker(id).label() }
