// headcounts --plan FILE --sensors HOST:PORT --guides HOST:PORT [--data DIR]
//
// Keeps count of the people in each room of a mansion. README.md describes the protocols.
// GUIDE_TOKENS holds the guides' `name:token` pairs, with commas between them. SENSOR_KEY holds
// the secret that the sensors sign with.
import cli
import keys
import net
import settings
import system
import tasks
import server/auth_throttle
import server/config
import server/listener
import server/rules
import server/saved_state
import ./alerts
import ./lookout
import ./plan { Plan, PlanFile }
import ./sensors
import ./state { database }
import ./talk

// **Only the house's sensors and guides can change a count.** After startup, the saved data changes
// where signed reports are saved, and in answer to a guide who has signed in. The lookout also
// saves, but only spells.
claim never uses saved_state.Database.change except [
  adopt,
  sensors.save,
  talk.respond,
  lookout.record_spells,
]

claim before talk.respond(guide, _, _, _) inside talk.handle_connection {
  any auth_throttle.verify_token_text(_, _, _) returned outcome {
    outcome is :valid(owner) and owner == guide
  }
}

data Options is cli.Cli {
  plan: cli.File,        // the floor plan, in JSON
  sensors: net.Address,  // where sensors send their totals, over UDP
  guides: net.Address,   // where guides connect, over TCP
  data: cli.File?,       // the folder that holds the counts (data by default)
}

fn read_plan(path: Path) -> Plan {
  plan.of(settings.json_file<PlanFile>(path)) catch plan.Problem(problem) {
    fail config.exit_error(2, "the floor plan is wrong: {problem}")
  }
}

// A guide's name is shown in replies, so it has to be one word.
fn read_tokens() -> config.Tokens {
  tokens = config.tokens_from_env("GUIDE_TOKENS")
  if tokens.names().any(name => plan.Name.of(name) is none) {
    fail config.exit_error(2, "each name in GUIDE_TOKENS must be 1 to 32 of a-z, 0-9 and -")
  }

  tokens
}

fn read_sensor_key() -> keys.Key {
  if Keys.get("SENSOR_KEY") is some(key) and keys.has_min_size(key, 16) { return key }
  fail config.exit_error(2, "SENSOR_KEY must be a secret of at least 16 bytes")
}

fn adopt(floor_plan: Plan) {
  if database.state().house.plan == floor_plan { return }
  if not database.change(rules.no_caller(), (state, tx) => state.adopt(floor_plan, tx.now)) {
    fail config.exit_error(2, "the layout can't change until the house is closed on the old plan")
  }
}

fn serve(options: Options, tokens: config.Tokens, sensor_key: keys.Key) {
  socket = net.listen_udp(options.sensors.host, options.sensors.port)
  has_listened = listener.serve(
    options.guides.host,
    options.guides.port,
    talk.options,
    port => Console.line("listening for guides on {options.guides.line_with_port(port)}"),
    connection => talk.handle_connection(edit connection, tokens),
    talk.send_goodbye,
    background: () => {
      tasks.cancel_when(() => sensors.collect(socket, sensor_key), lookout.run)
      if not tasks.is_canceled() {
        Log.line("the sensors' socket failed")
        tasks.quit(1)
      }
    },
  )
  if not has_listened { tasks.quit(1) }
}

// The exit code is 2 for a bad setting or plan, 3 if the data is in use, 4 if it's damaged, and 1
// for any other failure.
fn main() {
  system.private_file_modes()  // so that this machine's other users can't read what it saves
  options = cli.read<Options>("headcounts")
  floor_plan = read_plan(options.plan.path())
  tokens = read_tokens()
  sensor_key = read_sensor_key()
  data: Path = options.data?.path() else "data"
  with saved_state.Store = database.open_in(data), alerts.Board = alerts.Latest() {
    adopt(floor_plan)
    lookout.record_spells()
    database.upkeep().run(() => serve(options, tokens, sensor_key))
  }
}
