// The command: reads the files, runs the audit, and writes the dispute list and the summary.
import cli
import io
import system
import ./audit { Audit }
import ./bills
import ./contract { Contract, Tables }
import ./dispute_list
import ./sheet { InvalidInput, Sheet }
import ./shipments
import ./summary
import ./units { TypedFee }

// Reprices shipped parcels from a contract, and lists what the carrier has overcharged.
data Options {
  contract: cli.File,   // holds services.csv, rates.csv, zones.csv, fuel.csv and surcharges.csv
  shipments: cli.File,  // your shipment records
  at_least: TypedFee?,  // don't ask for a difference of less than this, such as 1 or 2.50
  bills: BillFiles,     // every bill since the first shipment, so that no credit is missed
}

Options is cli.Cli {
  contract as "--contract FOLDER",
  shipments as "--shipments FILE",
  at_least as "--at-least AMOUNT",
  bills as "BILL"
}

type BillFiles = List<cli.File> where it.size > 0

fn read_sheet(path: Path, take name: Text) -> Sheet { Sheet { name, text: io.read_text(path) } }

fn read_table(folder: cli.File, name: Str) -> Sheet {
  read_sheet("{folder.path()}/{name}", "{folder.text().trim_suffix("/")}/{name}")
}

fn read_contract(folder: cli.File) -> Contract {
  contract.parse(Tables {
    services: read_table(folder, "services.csv"),
    rates: read_table(folder, "rates.csv"),
    zones: read_table(folder, "zones.csv"),
    fuel: read_table(folder, "fuel.csv"),
    surcharges: read_table(folder, "surcharges.csv"),
  })
}

fn audit_files(options: Options) -> Audit {
  // The audit gets all that was read, from as many bills as were named, and the amount.
  claim before audit.run(_, sent, billed, at_least) {
    at_least == (options.at_least?.amount else 0)
      and (any shipments.parse(_) returned found { identical(found, sent) })
      and any bills.parse(files) returned found {
        files.size == options.bills.size and identical(found, billed)
      }
  }

  contract = read_contract(options.contract)
  records = shipments.parse(read_sheet(options.shipments.path(), options.shipments.text()))
  lines = bills.parse(options.bills.map(file => read_sheet(file.path(), file.text())))
  audit.run(contract, records, lines, options.at_least?.amount else 0)
}

fn report_error(exit_code: u8, message: Str) -> u8 {
  io.report(exit_code, "parcel-audit: {system.unquoted_line(message)}")
}

fn main() -> u8 {
  // If it exits with 0, it has printed the audit's dispute list and nothing else, or its help.
  claim if result == 0 {
    cli.read<Options> failed _ or any audit.run(_, _, _, _) returned audited {
      any dispute_list.render(listed) returned list {
        identical(listed, audited) and io.printed() == list.bytes
      }
    }
  }

  // Nor does it exit with 0 unless the summary, with its warnings, was written too.
  claim if result == 0 {
    cli.read<Options> failed _ or any audit.run(_, _, _, _) returned audited {
      any summary.render(summed) returned text {
        identical(summed, audited) and Stderr.write(text.bytes) returned :done
      }
    }
  }

  options = cli.read<Options>("parcel-audit") catch e { return cli.report(e) }
  found = audit_files(options) catch failure {
    return match failure {
      InvalidInput(e) => report_error(1, "{e}")
      io.Error(e) => report_error(2, "{e}")
    }
  }

  io.with_stdout(add => add(dispute_list.render(found))) catch e {
    return report_error(3, "the dispute list is incomplete: {e}")
  }

  match Stderr.write(summary.render(found)) {
    :done => 0
    :failed(_) => 3  // There's nowhere left to say why.
  }
}
