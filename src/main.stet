// publisher status AGENCY [HOME]
//
// Keeps the listings in the folder AGENCY current on the portals in its portals.json.
import cli
import io
import settings
import ./catalog { Catalog }
import ./config { Config }
import ./saved
import ./status { PortalView }

// Keeps an agency's property listings current on its portals.
type Command =
  | status(agency: cli.File, home: Text?)  // show where each home is live, or why it isn't

Command is cli.Cli

fn Command.agency(self) -> Path {
  match self {
    :status(agency, _) => agency.path()
  }
}

fn load_config() -> Config {
  settings.load(() => settings.read_json<Config>("{cli.given<Command>().agency()}/portals.json"))
}

fn show_status(agency: Path, setup: Config, home: Str?) -> u8 {
  portals = setup.portals.map(portal => {
    PortalView {
      name: portal.name,
      terms: portal.terms.value,
      state: saved.load(agency, portal.name),
    }
  })

  report = status.report(Catalog.open(agency).homes, portals, home)
    else return io.report(1, "publisher: there's no such home")
  io.write_stdout(report)
  0
}

fn main() -> u8 {
  command = cli.read<Command>("publisher") catch e { return cli.report(e) }
  setup = load_config() catch e { return io.report(2, "publisher: {e}") }
  match command {
    :status(agency, home) => show_status(agency.path(), setup, home)
  } catch e {
    io.report(3, "publisher: {e}")
  }
}
