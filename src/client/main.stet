// The program that a laptop runs.
import cli
import io
import settings
import /share/protocol { Label }
import ./backup
import ./session { Session }

type Command =
  | backup(label: Label, folder: cli.File)  // make a snapshot of a folder

// Keeps snapshots on a backup server. It signs in with the token in BACKUP_TOKEN.
data Options {
  server: settings.Peer,  // the server's HOST:PORT
  command: Command,
}

Options is cli.Cli { command as "COMMAND" }

const exit_with_warnings: u8 = 3

fn back_up(take server: Session, label: Label, folder: Path) -> u8 {
  summary = backup.run(server, label, io.Folder.open_to_read(folder))
  files = summary.files.with_noun("file", "files")
  Console.print("snapshot {summary.id}: {files}, {summary.size} bytes, {summary.sent_bytes} sent")
  if summary.warnings > 0 { exit_with_warnings } else { 0 }
}

pub fn main() -> u8 {
  options = cli.read<Options>("client") catch e { return cli.report(e) }
  token = settings.secret("BACKUP_TOKEN") else return io.report(2, "client: set BACKUP_TOKEN")
  var server = session.open(options.server, token)
  match options.command {
    :backup(label, folder) => back_up(server, label, folder.path())
  }
}
