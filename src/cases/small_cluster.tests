// What the cases in this folder share. Each runs the whole command on a cluster that's small enough
// to follow by hand, where no packet is lost and each takes 1 ms.
import server/scenarios { run_command }
import /src/main { with_tool }

// Among five workers, the arena's home is w1.
pub data Cluster {
  routers: Int = 1,
  workers: Int = 5,
  high: Int = 4,
  low: Int = 2,
  cooldown: Duration = 2s,
  repeats: Int = 0,
}

pub fn Cluster.options(self) -> Text {
  "--routers {@routers} --workers {@workers} --high {@high} --low {@low}"
    + " --cooldown {@cooldown.ms()}ms --loss 0 --repeats {@repeats} --delay 1ms"
}

// What `run` prints with these further options. It has to succeed, with nothing on standard error.
pub fn output_of(options: Str, input: [Text], cluster: Cluster = Cluster {}) -> Text {
  var printed = ""
  with_tool(() => {
    outcome = run_command("run {cluster.options()} {options}", input: input.join(""))
    expect outcome.exit_code == 0 and outcome.stderr == ""
    printed = outcome.stdout
  })

  printed
}

// An event for each of the ids, all at one time.
pub fn events_in(district: Str, seconds: Str, kind: Str, ids: Str) -> Text {
  ids.words().map(id => "{seconds} {kind} {district} {id}\n").join("")
}

pub fn arena(seconds: Str, kind: Str, ids: Str) -> Text { events_in("arena", seconds, kind, ids) }

// This many requests in each of the two districts, which take turns.
pub fn arena_and_stadium(seconds: Str, id_prefix: Str, count: Int) -> Text {
  var lines = ""
  for number in 1..=count {
    for district in ["arena", "stadium"] {
      lines += events_in(district, seconds, "request", "{id_prefix}{number}")
    }
  }

  lines
}
