// The program that a laptop runs.
import cli
import io
import settings
import /share/listing { TreePath }
import /share/protocol { BackupId, Label }
import /share/selection { Selection }
import ./backup
import ./browse
import ./delete
import ./list
import ./paths { PathArgument }
import ./restore
import ./session { Session }

data RestoreOptions {
  into: cli.File,              // the folder to create
  only: List<PathArgument>,    // restore just what this path covers
  except: List<PathArgument>,  // leave out what this path covers
}
  where distinct(only).size + distinct(except).size <= selection.max_paths,
    "--only and --except take at most 1,000 paths in all",
    selection_of(only, except) is not none, "an --except covers an --only"

RestoreOptions is cli.Cli { only as "--only PATH", except as "--except PATH" }

fn distinct(given: [PathArgument]) -> List<TreePath> { Set.of(given.map(it => it.path)).keys() }

fn selection_of(only: [PathArgument], except: [PathArgument]) -> Selection? {
  Selection.of(distinct(only), distinct(except))
}

type BackupIds = List<BackupId>
  where 1 <= Set.of(it).size <= protocol.max_ids, "must be 1 to 1,000 different ids"

data DeleteOptions {
  dry_run: Bool,  // delete nothing, and show the space that would be freed
}

type Command =
  | backup(label: Label, folder: cli.File)  // make a snapshot of a folder
  | list  // show the backups, and the space that deleting each would free
  | files(id: BackupId, path: PathArgument?)  // show what a snapshot holds, or what a path covers
  | versions(path: PathArgument)  // show the snapshots that have a file, and where it differs
  | restore(id: BackupId, RestoreOptions)  // restore a snapshot into a new folder
  | delete(id: BackupIds, DeleteOptions)  // delete snapshots or uploads

// Keeps snapshots on a backup server. It signs in with the token in BACKUP_TOKEN.
data Options {
  server: settings.Peer,  // the server's HOST:PORT
  command: Command,
}

Options is cli.Cli { command as "COMMAND" }

const exit_with_warnings: u8 = 3

fn back_up(take server: Session, label: Label, folder: Path) -> u8 {
  summary = backup.run(server, label, io.Folder.open_to_read(folder))
  files = summary.files.with_noun("file", "files")
  Console.print("snapshot {summary.id}: {files}, {summary.size} bytes, {summary.sent_bytes} sent")
  if summary.warnings > 0 { exit_with_warnings } else { 0 }
}

fn run(options: Options, token: settings.Secret) -> u8 {
  var server = session.open(options.server, token)
  match options.command {
    :backup(label, folder) => return back_up(server, label, folder.path())
    :list => list.run(edit server)
    :files(id, none) => browse.files(edit server, id, Selection.everything())
    :files(id, some(given)) => browse.files(edit server, id, Selection.under(given.path))
    :versions(given) => browse.versions(edit server, given.path)
    :restore(id, given) => {
      chosen = selection_of(given.only, given.except) else panic("the options were checked")
      restore.run(edit server, id, chosen, given.into.path())
    }
    :delete(ids, given) => delete.run(edit server, Set.of(ids).keys(), given.dry_run)
  }

  0
}

pub fn main() -> u8 {
  // A failure that left main would get an exit code of the library's choosing, which can be 3.
  claim succeeds
  claim if succeeds and result == 3 { backup.run returned _ }

  options = cli.read<Options>("client") catch e { return cli.report(e) }
  token = settings.secret("BACKUP_TOKEN") else return io.report(2, "client: set BACKUP_TOKEN")
  run(options, token) catch e { io.report(1, "error: {e}") }
}
