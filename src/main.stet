// TOKENS=NAME:TOKEN size-advice --listen HOST:PORT
//
// Recommends clothing sizes for a page of garments. README.md describes the protocol.

import cli
import cores
import net
import settings
import system
import tasks
import server/config
import server/listener
import ./data_folder
import ./helpers
import ./inbox
import ./journal
import ./live
import ./talk

// Only the journal changes the shop, or the data folder once that's prepared. Everything else can
// only ask for advice.
claim never uses live.Live except [live.Live.answer, journal.run]
claim never uses files except [data_folder.prepare, journal.run]

// Only a connection hands over changes, and its own claim says that it has signed in. Only the
// journal takes them or confirms them.
claim never uses inbox.Inbox.put_bundle except [talk.handle_connection]
claim never uses inbox.Inbox.take_bundles except [journal.run]
claim never uses inbox.Inbox.put_receipts except [journal.run]

const max_threads = 256  // the most that `cores.each` can start

data Options is cli.Cli {
  listen: net.Address,  // where clients connect
}

fn serve(address: net.Address, tokens: config.Tokens, core: Int) {
  has_listened = listener.serve(
    address.host,
    address.port,
    talk.options,
    port => Console.line("listening on {address.line_with_port(port)}"),
    connection => talk.handle_connection(edit connection, tokens, core),
    talk.send_goodbye,
  )
  if not has_listened { tasks.quit(1) }
}

// The exit code is 2 for a bad setting, 3 if the data is in use, 4 if it's damaged, and 1 for any
// other failure.
pub fn main() {
  system.private_file_modes()  // so that this machine's other users can't read what it saves
  options = cli.read<Options>("size-advice")
  tokens = config.tokens_from_env("TOKENS")
  folder = settings.path("DATA") else "data"
  data_folder.prepare(folder)
  with live.Live = live.new(), inbox.Inbox = inbox.new(), helpers.Jobs = helpers.new() {
    // The journal has a thread to itself, so that no batch waits for the disk.
    cores.each(
      min(cores.count() + 1, max_threads),
      core => config.run_core_role(
        dedicated: true,
        () => journal.run(folder),
        () => tasks.cancel_when(
          () => serve(options.listen, tokens, core),
          () => helpers.help(talk.options.limits, core),
        ),
      ),
    )
  }
}
