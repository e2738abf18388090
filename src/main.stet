// A backup server that stores each chunk once. README.md describes its protocol.
import cli
import io
import net
import system
import tasks
import server/config
import server/listener
import server/saved_state
import server/saved_state_disk
import ./deleting
import ./room
import ./state { database }
import ./sweeper
import ./talk

// Each of these two claims which backups its changes may drop, and nothing else makes a change.
claim never uses saved_state.Database.change except [talk.handle_connection, sweeper.run]

// No change can take its caller's task down with it, and so drop a connection without a reply.
claim never uses saved_state.Database.change except [state.change]

// Stores backups for the laptops in TOKENS, which is a list such as ann:TOKEN,bo:TOKEN.
data Options is cli.Cli {
  listen: net.Address,  // where laptops connect
  data: cli.File,       // the folder that holds the backups
}

// The store erases what's left of deleted rows by rewriting all of its files, three times in this
// period. Its default of a day is far too often for an office's backups.
const store_options = saved_state.Options { erase_within: 24h * 90 }

fn serve(address: net.Address, tokens: config.Tokens, folder: io.Folder) {
  has_listened = listener.serve(
    address.host,
    address.port,
    talk.options,
    port => Console.line("listening on {address.line_with_port(port)}"),
    connection => talk.handle_connection(edit connection, tokens),
    talk.send_goodbye,
    background: () => _ = tasks.all(sweeper.run, () => room.run(folder)),
  )
  if not has_listened { tasks.quit(1) }
}

pub fn main() {
  system.private_file_modes()  // so that this machine's other users can't read what it saves
  options = cli.read<Options>("server")
  tokens = config.tokens_from_env("TOKENS")
  with saved_state.Store = saved_state_disk.open_in(database, options.data.path(), store_options) {
    folder = io.Folder.open_to_read(options.data.path())
    with deleting.Turns = deleting.one_at_a_time() {
      database.upkeep().run(() => serve(options.listen, tokens, folder))
    }
  }
}
