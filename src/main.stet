// partfit JOB
//
// Prints a shopping list for each repair in the job file. CATALOG_URL and DISTRIBUTOR_URL say where
// the maker's catalog and the distributor's stock are.
import cli
import error
import io
import settings
import system
import web
import ./distributor
import ./job { Repair }
import ./maker
import ./plan
import ./report
import ./service { Unavailable }

// Finds a complete set of parts in stock for each repair. Set CATALOG_URL and DISTRIBUTOR_URL.
data Options {
  job: cli.FileOrDash,          // a JSON file of repairs, the most urgent first
  max_steps: Size = 1_000_000,  // how long to search for one repair before leaving it undecided
}

Options is cli.Cli { job as "JOB" }

table Exit      | code: u8 {
  all_ready     | 0
  not_all_ready | 1
  bad_input     | 2
  server_failed | 3
  output_lost   | 4
}

data Failure { exit: Exit, message: Text }

fn read_job(file: cli.FileOrDash) -> List<Repair> {
  source = io.reader_or_stdin(file.path()).read_all() catch e {
    fail Failure { exit: :bad_input, message: "{e}" }
  }

  job.read_repairs(source) catch e {
    fail Failure { exit: :bad_input, message: "{file.text()}: {e.reason}" }
  }
}

fn connect() -> (web.Client, web.Client) {
  catalog = settings.url("CATALOG_URL") else fail error.bad_request("CATALOG_URL isn't set")
  stock = settings.url("DISTRIBUTOR_URL") else fail error.bad_request("DISTRIBUTOR_URL isn't set")
  (service.client_for(catalog), service.client_for(stock))
}

fn run(options: Options) -> Exit {
  repairs = read_job(options.job)
  (maker_api, distributor_api) = connect() catch e {
    fail Failure { exit: :bad_input, message: "{e}" }
  }

  (catalog, parts) = maker.fetch_catalog(maker_api, repairs) catch e { fail server_failure(e) }
  stock = distributor.fetch_stock(distributor_api, parts) catch e { fail server_failure(e) }

  made = plan.make_plan(repairs, catalog, stock, options.max_steps)
  text = report.write_report(repairs, made, catalog, stock)
  io.with_stdout(add => add(text)) catch e {
    fail Failure { exit: :output_lost, message: "the output is incomplete: {e}" }
  }

  if made.ready_count() == repairs.size { :all_ready } else { :not_all_ready }
}

fn server_failure(unavailable: Unavailable) -> Failure {
  Failure { exit: :server_failed, message: unavailable.message }
}

fn main() -> u8 {
  options = cli.read<Options>("partfit") catch e { return cli.report(e) }
  exit = run(options) catch failure {
    return io.report(failure.exit.code, "partfit: {system.unquoted_line(failure.message)}")
  }

  exit.code
}
