// Deletes backups, or says what deleting them would free.
import error
import io
import /share/protocol { BackupId, Refusal }
import ./session { bad_reply, Session }

pub fn run(edit server: Session, ids: [BackupId], is_dry_run: Bool) {
  claim before Session.send(_, request) {
    if is_dry_run { request.starts_with("FREES ") }
  }

  id_lines = "{ids.size}\n" + ids.map(id => "{id}\n").join("")
  if is_dry_run {
    server.send("FREES {id_lines}")
    Console.print("would free {read_total(edit server, ids)} bytes")
  } else {
    server.send(if ids is [id] { "DELETE {id}\n" } else { "CLEAR {id_lines}" })
    Console.print("freed {read_total(edit server, ids)} bytes")
  }
}

fn read_total(edit server: Session, ids: [BackupId]) -> Size {
  loop {
    line = server.read_line()
    match line.split(' ').list() {
      ["WAIT"] => {}
      ["OK", total] => return session.parse_number(total)
      ["ABSENT", word] => {
        id = protocol.parse_backup_id(word) else fail bad_reply()
        if ids.size > 1 { io.print_error("client: you have no backup {id}") }
        fail error.other(Refusal.missing.meaning)
      }
      else => fail bad_reply()
    }
  }
}
