// Runs the real client on a simulated laptop, and looks at that laptop's files.
import file_details
import io
import server/scenarios { CommandResult, HostProcess, host, listen_at }
import ./wire { send, token_of }

// ## Running the client

fn command_line(owner: Str, command: Str, server_port: Int = 8090) -> Text {
  "BACKUP_TOKEN={token_of(owner)} --server server:{server_port} {command}"
}

// Runs the client on the owner's own machine.
pub fn run_client(owner: Str, command: Str) -> CommandResult {
  host(owner).run_command(command_line(owner, command), program: "client")
}

pub fn start_client(owner: Str, command: Str, server_port: Int = 8090) -> HostProcess {
  host(owner).start_command(command_line(owner, command, server_port), program: "client")
}

// Starts Ann's client against a server that the test plays, on the connection "impostor". Returns
// the client once it has signed in and sent this request.
pub fn start_with_impostor(command: Str, request: Str) -> HostProcess {
  listen_at("impostor", 9000)
  process = start_client("ann", command, server_port: 9000)
  expect send("impostor", "") == "LOGIN {token_of("ann")}\n"
  expect send("impostor", "OK\n") == request
  process
}

// Waits for a client that was started, which has to exit within this time.
pub fn result_of(process: HostProcess, time_limit: Duration) -> CommandResult {
  exit_code = process.wait_for_exit(time_limit) else panic("the client hung")
  CommandResult { exit_code, stdout: process.stdout(), stderr: process.stderr() }
}

// In a backup, this file operation is one of the reads of a file of 600,000 bytes that's among the
// first few entries.
pub const while_reading = 20

// ## What it prints

pub fn printed(lines: [Text]) -> CommandResult {
  CommandResult { stdout: lines.map(line => "{line}\n").join("") }
}

pub fn failed_with(message: Str) -> CommandResult {
  CommandResult { exit_code: 1, stderr: "error: {message}\n" }
}

// Returns the id of the snapshot that a backup made.
pub fn snapshot_id(backup: CommandResult) -> Int {
  backup.stdout.trim_prefix("snapshot ").cut(':').0.to_int() else panic("it made no snapshot")
}

// Returns the ids in Ann's list, and the bytes that it says the server stores.
pub fn listed() -> (Text, Text) {
  result = run_client("ann", "list")
  rows = result.stdout.lines().map(line => line.words().list())
  (rows[1..rows.size - 1].map(row => row[0]).join(" "), rows[rows.size - 1][3])
}

// ## Ann's files

pub fn names_in(folder: Path) -> List<Text> {
  host("ann").run_function(() => io.list_names(folder))
}

// Returns each path below a folder on Ann's laptop, with the contents if it's a file.
pub fn tree_at(folder: Path) -> List<(Text, Text?)> {
  host("ann").run_function(() => {
    top = io.Folder.open_to_read(folder)
    paths = top.walk("", _ => true).map(entry => entry.name).sorted()
    paths.map(
      path => (path, if top.stat(path)?.kind == :file { top.read_text(path) } else { none })
    )
  })
}

pub fn set_mode(path: Path, mode: Int) {
  host("ann").run_function(() => file_details.chmod(path, mode))
}

pub fn mode_of(path: Path) -> Int {
  metadata = host("ann").run_function(() => file_details.metadata(path, follow: false))
  (metadata else panic("there's no such path")).mode
}

// Restores the snapshot that this backup of Ann's made, and returns its folder.
pub fn restore_from(backup: CommandResult) -> Text {
  id = snapshot_id(backup)
  expect run_client("ann", "restore {id} --into copy{id}").exit_code == 0
  "copy{id}"
}

// Restores into a new folder of Ann's, and returns "PATH MODE CONTENTS" for everything in it.
pub fn restore_into(folder: Path, arguments: Str) -> List<Text> {
  expect run_client("ann", "restore {arguments} --into {folder.display()}") == CommandResult {}
  tree_at(folder).map(((path, contents)) => {
    metadata = host("ann").run_function(() => {
      file_details.metadata_in(io.Folder.open_to_read(folder), path)
    })

    "{path} {(metadata else panic("it was just listed")).mode.to_radix(8, 3)} {contents else "-"}"
  })
}
