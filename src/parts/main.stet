// A command that drives the library: it reads a dealer and an order, and prints the ticket.
import cli
import counter { Dealer }
import formats
import io
import printing
import system

// Prices an order for car parts, and prints its ticket.
data Options {
  dealer: cli.File,  // the catalog, pricing, tax and trade accounts, as JSON
  order: cli.File?,  // the order, as JSON (standard input if it's left out)
  json: Bool,        // print the ticket as JSON
}

Options is cli.Cli { dealer as "DEALER", order as "ORDER" }

data Refusal { subject: Text, reason: Text }

fn run(options: Options) {
  dealer_source = io.read(options.dealer.path())
  dealer = formats.read_dealer(dealer_source) catch e {
    fail Refusal { subject: "dealer", reason: "{e}" }
  }

  order_source = io.reader_or_stdin(options.order?.path()).read_all()
  output = answer(dealer, order_source, as_json: options.json) catch e {
    fail Refusal { subject: "order", reason: "{e}" }
  }

  io.write_stdout(output)
}

fn answer(dealer: Dealer, order_source: [u8], as_json: Bool) -> Text {
  ticket = dealer.quote(formats.read_order(order_source))
  if as_json { "{formats.ticket_json(ticket)}\n" } else { printing.ticket_text(ticket) }
}

fn main() -> u8 {
  options = cli.read<Options>("parts") catch e { return cli.report(e) }
  run(options) catch e {
    return match e {
      Refusal(refusal) =>
        io.report(1, "parts: {refusal.subject}: {system.unquoted_line(refusal.reason)}")
      io.Error(error) => io.report(2, "parts: {error}")
    }
  }

  0
}
