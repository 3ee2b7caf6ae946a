// signatures COMPANY CONTRACT [--on DATE] [--groups N]
//
// Reads the two JSON files, asks the library for a decision, and prints it.
import cli
import io
import json { Json }
import system
import time { Date }
import zone
import ./approval { Decision }
import ./company { Company, Records }
import ./contract { Contract }
import ./groups { Limit }
import ./report

// Decides whether a contract's approvals are enough, and who could complete them. Exits with 0 if
// it's authorized, 1 if it's incomplete, and 2 if the input is wrong.
data Options {
  company: cli.File,                                // the people and the table of rules, as JSON
  contract: cli.File,                               // the contract and its approvals, as JSON
  today: Date?,                                     // decide as of this day, and not today
  max_groups: Limit = approval.default_max_groups,  // suggest at most N groups
}

Options is cli.Cli {
  company as "COMPANY"
  contract as "CONTRACT"
  today as "--on DATE"
  max_groups as "--groups N"
}

data BadInput { message: Text }

// Reading is strict, because a misspelled "renewals" or "up_to" would change who may approve.
fn read_json<T: Json + Owned>(file: cli.File) -> T {
  contents = io.read(file.path()) catch e { fail BadInput { message: "{e.unquoted()}" } }
  json.decode_strict<T>(contents) catch e { fail BadInput { message: "{file.text()}: {e}" } }
}

fn local_date() -> Date {
  local = zone.local(system.time_zone()) catch e { fail BadInput { message: "{e}" } }
  local.to_local(Clock.now()).date
}

fn run(options: Options) -> Decision fails BadInput {
  records = read_json<Records>(options.company)
  company = Company.new(records) catch e {
    fail BadInput { message: "{options.company.text()}: {e}" }
  }

  contract = read_json<Contract>(options.contract)
  today = options.today else local_date()
  approval.decide(company, contract, today, options.max_groups) catch e {
    fail BadInput { message: "{options.contract.text()}: {e}" }
  }
}

fn main() -> u8 {
  // The exit code is the verdict, unless the report was lost or the input was wrong.
  claim every approval.decide returned decision {
    result == 3 or result == if decision.verdict is :authorized { 0 } else { 1 }
  }

  claim if run failed _ { result == 2 }
  claim cli.read<Options> called
  claim after cli.read<Options>(_, _, _, _, _) returned _ {
    result == 2 or approval.decide returned _
  }

  options = cli.read<Options>("signatures") catch e { return cli.report(e) }
  decision = run(options) catch e {
    return io.report(2, "signatures: {system.unquoted_line(e.message)}")
  }

  io.write_stdout(report.write(decision)) catch e {
    return io.report(3, "signatures: the report was lost: {e}")
  }

  if decision.verdict is :authorized { 0 } else { 1 }
}
