// publisher run AGENCY
// publisher sync AGENCY [--within DURATION]
// publisher status AGENCY [HOME]
// publisher queue AGENCY PORTAL
//
// Keeps the listings in the folder AGENCY current on the portals in its portals.json.
import cli
import client
import error
import io
import settings
import sockets
import system
import tasks
import client/credential_file
import ./api { Api }
import ./catalog { Catalog }
import ./config { Config, Portal }
import ./couriers
import ./saved
import ./schedule
import ./status { PortalView }
import ./worker { Summary, Until }

// There's no other way for an outcome to reach a portal's record.
claim never uses couriers.Board.report except [couriers.deliver]
claim never uses schedule.Schedule.finish except [worker.Worker.record]

// Nor for a call to be sent, or a record to be saved.
claim never uses couriers.post except [worker.Desk.advance]
claim never uses saved.save except [worker.Desk.save]

// Keeps an agency's property listings current on its portals.
type Command =
  | run(agency: cli.File)                  // keep the portals current until stopped
  | sync(agency: cli.File, SyncOptions)    // bring the portals up to date, and exit
  | status(agency: cli.File, home: Text?)  // show where each home is live, or why it isn't
  | queue(agency: cli.File, portal: Text)  // list the homes that are waiting for a portal's slots

data SyncOptions {
  time_limit: Duration = 10m,  // give up after this long
}

Command is cli.Cli
SyncOptions is cli.Cli { time_limit as "--within DURATION" }

fn Command.agency(self) -> Path {
  match self {
    :run(agency) | :sync(agency, _) | :status(agency, _) | :queue(agency, _) => agency.path()
  }
}

fn load_config() -> Config {
  settings.load(() => settings.read_json<Config>("{cli.given<Command>().agency()}/portals.json"))
}

fn connect(agency: Path, portal: Portal) -> Api {
  url = settings.parse_url(portal.url)
    else fail error.other("{portal.name} needs an http or https URL")
  token: Path = "{agency}/tokens/{portal.name}"
  if not io.exists(token) { return Api.new(url, none) }

  auth = credential_file.read(token, url, :bearer) catch e {
    fail error.other("{portal.name}'s token can't be used: {e}")
  }

  Api.new(url, auth)
}

fn publish(agency: Path, setup: Config, until: Until, time_limit: Duration) -> u8 {
  apis = setup.portals.map(portal => connect(agency, portal)) catch e {
    return io.report(2, "publisher: {e}")
  }

  (summary, _) = sockets.until_signal([:int, :term, :hup], 10s, () => {
    with Http = client.new_pool(quiet: true) {
      tasks.limit_waits(time_limit, () => worker.run(agency, setup.portals, apis, until))
    }
  })

  if until is :stopped { 0 } else { report_sync(summary) }
}

fn report_sync(summary: Summary) -> u8 {
  claim result == if summary.is_caught_up and summary.mistakes.is_empty() { 0 } else { 1 }

  for home, mistake in summary.mistakes {
    Log.line(system.unquoted_line("publisher: {home}: {status.explain_mistake(mistake)}"))
  }

  if not summary.is_caught_up {
    return io.report(1, "publisher: some work is left, which `publisher status` shows")
  }

  if summary.mistakes.is_empty() { 0 } else { 1 }
}

fn show_status(agency: Path, setup: Config, home: Str?) -> u8 {
  listings = Catalog.open(agency)
  portals = setup.portals.map(
    portal => PortalView.new(portal, saved.load(agency, portal.name), listings.homes)
  )

  report = status.report(listings.homes, portals, home, Clock.now())
    else return io.report(1, "publisher: there's no such home")
  io.write_stdout(report)
  0
}

fn show_queue(agency: Path, setup: Config, name: Str) -> u8 {
  portal = setup.portals.first_where(portal => portal.name == name)
    else return io.report(1, "publisher: there's no such portal")
  listings = Catalog.open(agency)
  view = PortalView.new(portal, saved.load(agency, portal.name), listings.homes)
  io.write_stdout(status.queue(listings.homes, view, Clock.now()))
  0
}

fn main() -> u8 {
  command = cli.read<Command>("publisher") catch e { return cli.report(e) }
  setup = load_config() catch e { return io.report(2, "publisher: {e}") }
  match command {
    :run(agency) => publish(agency.path(), setup, :stopped, forever)
    :sync(agency, options) => publish(agency.path(), setup, :caught_up, options.time_limit)
    :status(agency, home) => show_status(agency.path(), setup, home)
    :queue(agency, portal) => show_queue(agency.path(), setup, portal)
  } catch e {
    io.report(3, "publisher: {e}")
  }
}
