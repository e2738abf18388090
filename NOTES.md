# Notes

## Rules that must always hold
1. A snapshot that I was told is finished restores byte for byte, even after a crash, unless the server's disk damages it.
2. No deletion takes a chunk that my snapshot or my open upload relies on.
3. The space that I'm promised for deleting one backup, or by a dry run for several, is exactly the bytes that only they use, and deleting them frees it.
4. I'm never asked for a chunk that the server already has.
5. Nobody can put wrong bytes under a chunk's name.
6. Nobody else can list, restore or delete my snapshots, or learn my files' names or sizes by asking for files, versions or part of a snapshot.
7. I'm never told that a backup is finished if a chunk that it needs was already unreadable on the server when it began, and still is.
8. A file that can't be read costs me only the rest of that file, and never without a warning that names it and exit 3.
9. A file that's in my folder throughout a backup, even if it's moved about, is never left out without a warning and exit 3, so long as the disk's times show the move.
10. Restoring part of a snapshot gives me exactly the entries that I chose and the folders above them, each as a whole restore would give it.
11. Damage or a deletion never makes a short answer look whole, except that `versions` may leave out a snapshot that's deleted meanwhile.
12. `delete` removes only the backups that I named, and none at all if any of them wasn't mine when I asked. A dry run changes nothing.
13. A backup that `list` shows after I've stopped a `delete` is never removed by that command, so long as my hang-up reached the server first.
14. My backup isn't refused as out of space while the server could give deleted data's space back, unless that has just failed, or takes over 50 minutes.
15. A restore that I interrupt with SIGINT, SIGTERM or SIGHUP leaves either the whole folder or nothing.

## Other rules

### Backing up
- A label has 1 to 100 letters, digits, dots, underscores or hyphens, and needn't be unique.
- Two uploads that list a new chunk at the same time are both asked for it. It's stored once.
- An upload that has lost its connection expires by the server's clock. So after that's set a day ahead, an interrupted backup has to send its chunks again.
- If a file is read to its end, but its size and times then can't be looked up, it's kept with the warning `PATH may have changed while it was read`. A folder whose times can't be looked up again gets the same warning, and one that's gone counts as changed.
- Folders' warnings come after all others. If checking them takes about a minute, the client finishes the snapshot before it checks the rest, so it may also warn of a change from just after the walk.

### Restoring and browsing
- A restore whose snapshot is deleted meanwhile may end with `ERR missing`.
- A stopped restore prints `error: the restore was stopped`. SIGINT stops one even if a script started it with `&`, but SIGHUP doesn't under `nohup`.
- A name that begins `.partial-tree-of-` is restored as `restoring-…`, and renamed just after the folder appears. A restore that's killed outright or fails at that moment leaves it so.
- In a printed path, the control characters are U+0000 to U+001F and U+007F to U+009F.
- In a PATH, any byte may be escaped, in either case of hex, and only a backslash has to be. `.` and `./` name no entry, so they're usage errors.
- Toward a restore's 1,000 paths, two that overlap count as two. An `--except` needn't be below an `--only`.
- `files` prints as it goes, so a failure can come after some lines, each of which is right. `versions` prints its whole table or none of it.

### Deleting and space
- Space is counted in the chunks' own bytes, without listings or the store's overhead.
- An open upload counts as a user of the chunks that it has sent or was told not to send, so it can lower what deleting a snapshot frees.
- A promise is for the moment that it's made. A dry run gives its figure as of when it was asked, and `delete` adds up each backup's figure as of its own deletion.
- Of several backups, one that expires or is deleted by another command before its turn adds nothing, and isn't an error. An upload that finishes before its turn is still deleted.
- Only `list` and `delete` wait while a deletion's space is being reclaimed, so that their figures are exact. A dry run doesn't. `list` also waits for any deletion that's being saved.
- If reclaiming fails, the server logs that and tries again every 5 seconds. `list` and `delete` fail for as long as it does, for every laptop.
- After a restart, a server whose disk is short of room rewrites its files even if nothing was deleted, since it can't tell. A rewrite that fails is tried again a minute later, and backups don't wait for that.
- A server that's short of memory also refuses a backup as out of space, and does so at once.
- Traces of deleted data can stay in the store's files for 90 days.

### Damage
- An upload is refused at the first `ADD` that lists a damaged chunk, before any `NEED`. That page still counts in its size, and it holds the page's stored chunks.
- A request that waits for a damaged chunk to be reclaimed gets `ERR damaged`. But once a damaged file has stopped the store's writes, one that only waited to write gets `ERR failed`, since the store doesn't say why it can't.
- A chunk that reaches the client and doesn't match its name also gets `PATH is damaged on the server`. Damage to a snapshot's listing names no file, since leaving one out wouldn't help.

### Connections
- Every laptop can see the total that the server stores, and can tell from the ids how many backups others have begun.
- A connection is closed after 10 minutes of silence between requests, or a minute inside a request. So a backup may fail if the laptop takes over 9 minutes to find its next file, folder or chunk.
- The server waits a day for a laptop to read more of a reply, and for its next request after a restore or `files`, since its disk or its reader may be slow.
