# Backup Without Repeats

This is a backup server for an office's laptops, and the client that each laptop runs. A backup saves a folder as a *snapshot*, which you can restore later, in whole or in part.

An office's laptops hold mostly the same files, and those change little from day to day, so the server stores what they share only once. The client cuts each file into *chunks*, at places that depend on its contents, and sends their SHA-256 hashes. The server asks only for the chunks that it doesn't have. It also tells you how much space deleting a snapshot would free, and reclaims that space while other backups go on.

## Backing up and restoring a folder
Run these commands in the project's top folder. A line that begins with `$` is a command, and the lines below it are what it prints.

First build both programs with `stet release`. Then start the server, with a name and a token for each laptop. Outside this example, make up your own tokens, of 16 or more random characters.

    $ export TOKENS=ann:5f2c9e41b7a8d063,bo:c81d44f09be2a7f5
    $ out/main --listen 127.0.0.1:7070 --data data 2> server.log
    listening on 127.0.0.1:7070

The server runs until you press Ctrl-C, and keeps the backups in the folder `data`. In a second terminal, act as Ann's laptop. Make a small folder, and back it up with the label `monday`:

    $ export BACKUP_TOKEN=5f2c9e41b7a8d063
    $ mkdir -p tmp/home/docs/old
    $ echo 'Buy milk.' > tmp/home/docs/plan.txt
    $ echo 'Dear Bo, all is well.' > tmp/home/letter.txt
    $ out/client --server 127.0.0.1:7070 backup monday tmp/home
    snapshot 1: 2 files, 32 bytes, 32 sent

Now change one file, and back up again. Only what's new is sent.

    $ echo 'Buy tea.' > tmp/home/docs/plan.txt
    $ out/client --server 127.0.0.1:7070 backup tuesday tmp/home
    snapshot 2: 2 files, 31 bytes, 9 sent
    $ out/client --server 127.0.0.1:7070 list
    ID  KIND      STARTED                   BYTES  FREES  LABEL
     1  snapshot  2027-01-07T12:00:00.000Z     32     10  monday
     2  snapshot  2027-01-07T12:00:05.000Z     31      9  tuesday
    the server stores 41 bytes for all laptops

Your times will differ. FREES is the space that deleting that backup would free. A backup that hasn't finished is listed as an `upload`. If one is interrupted, run it again within a day, and what the server saved isn't sent twice.

To restore a snapshot, give its id and a folder that doesn't exist yet:

    $ out/client --server 127.0.0.1:7070 restore 1 --into tmp/restored
    $ cat tmp/restored/docs/plan.txt
    Buy milk.

The client exits with 0 if all went well, with 1 if it failed, and with 2 if the command was wrong. A backup that finished with [warnings](#a-backups-warnings) exits with 3.

## How far you can trust it
The programs are written in Stet, whose compiler proves claims about the code. It's proved that the server keeps every chunk that a snapshot relies on, that a snapshot goes only when its owner deletes it, and that a backup's FREES is the size of the chunks that only it uses. Those proofs assume that the server's disk keeps what was saved.

The whole trip from a laptop's files back to files is only tested, and so is surviving a crash, a full disk or a damaged one. The last three sections of this page, from [What's proved](#whats-proved) on, have the full lists.

## Getting one file back
These commands carry on from the example above.

    $ out/client --server 127.0.0.1:7070 files 1 docs
    folder 755 - docs
    folder 755 - docs/old
    file 644 10 docs/plan.txt
    $ out/client --server 127.0.0.1:7070 versions docs/plan.txt
    ID  STARTED                   BYTES  VERSION  LABEL
     1  2027-01-07T12:00:00.000Z     10        1  monday
     2  2027-01-07T12:00:05.000Z      9        2  tuesday
    $ out/client --server 127.0.0.1:7070 restore 1 --only docs --except docs/old --into tmp/found

A PATH is relative to the backed-up folder, and covers that entry and everything below it, by whole names. Each byte of a backslash, a control character or invalid UTF-8 is printed as `\xNN`, and a PATH is read in that form. A leading `./` and a trailing `/` are ignored, so write `./-x` for a name that begins with a dash. A bad PATH is a usage error, with exit 2.
- `files ID [PATH]` prints `file MODE BYTES PATH` or `folder MODE - PATH` for each entry that PATH covers, or else for all.
- `versions PATH` has a row for each of your snapshots with a file at that path. VERSION numbers the file's different contents from 1, whatever its mode.
- `restore` takes up to 1,000 different paths. It gives what an `--only` covers, or everything if there's none, less what an `--except` covers, along with the folders above. An `--only` that an `--except` covers is a usage error.

If the snapshot lacks a PATH, `files` or `restore` says so and exits with 1, and nothing is created.

## Deleting backups
    $ out/client --server 127.0.0.1:7070 delete --dry-run 1 2
    would free 41 bytes
    $ out/client --server 127.0.0.1:7070 delete 1 2
    freed 41 bytes

`delete` takes 1 to 1,000 different ids of snapshots or uploads, and prints `freed N bytes` for them all. With `--dry-run` it changes nothing, and prints `would free N bytes`. **That can be more than their FREES add up to,** since a chunk that they share only with each other is in nobody's FREES, and goes once they all do.

`delete` takes an upload even if it's still running, and that backup then fails. In `list`, it looks just like one that was abandoned.

If any id isn't one of your backups, it deletes nothing and exits with 1. If you gave several, it names the lowest such id. No id, a malformed one or too many is a usage error, with exit 2.

The backups are deleted one at a time, oldest first, while other laptops' backups and restores go on. If the server fails or you stop the client, each is either deleted or untouched. `list` shows which, so run `delete` again with those that are left.

Once you've stopped `delete`, with one id or several, your next `list` is final: that command deletes nothing that it shows. **That needs your hang-up to reach the server.** If the connection dies silently, as when the laptop sleeps or loses its network, the server can't tell, and may go on to delete every backup that you named.

## What a snapshot keeps
A snapshot has files and folders with their modes, but no times or owners. Extended attributes and the setuid, setgid and sticky bits are dropped with no warning. Hard links come back as separate files.

A restore keeps the rest of each mode, except that only you can write, and you can always use a folder. The new folder itself is private, so `chmod` it if you want to share it.

## A backup's warnings
In each of these cases, the client warns, finishes the snapshot and exits with 3. **A snapshot doesn't record its backup's warnings,** so a restore doesn't repeat them.
- **Something is left out.** That happens to a symbolic link, a special file, a name of over 255 bytes, and anything that the client can't open.
- **A file changed while it was read.** The snapshot then has what was read of that file.
- **An unchanged file can't be read to its end,** as with a bad sector. The snapshot keeps the chunks that were cut before the failure, which may be none, and the warning says how many bytes are kept.
- **A folder changed.** That means that a name in it was added, removed or replaced between the client's listing it and its having been through the whole tree. Each such folder, including the top one, gets one warning, `client: PATH changed while it was read`. So a file that's moved about is never left out without one. The snapshot may lack that file or have it twice, so back up again.

The client notices a change by the size and the times of modification and change. So it also warns if a file or a folder is renamed, or its mode is set. It misses a change that moves none of those, as can happen within a tick of the disk's clock, through a memory mapping, or on a disk that doesn't keep folders' times.

## If you stop a restore
If you stop a restore with Ctrl-C, SIGTERM or SIGHUP, it removes all that it wrote, and then ends by that signal. That can take a few seconds for each 100,000 files, and another Ctrl-C doesn't cut it short. One that's already whole stays, and exits with 0.

A harder kill, such as `kill -9` or a power cut, leaves a hidden folder beside the new one, as `src/.partial-tree-of-back` for `--into src/back`. Remove that with `rm -r`, or run the restore again, which clears it. Until then a backup of `src` takes it in.

## If the server's disk fills up
A backup then fails with "error: the server is out of space", while `list`, `delete` and restores still work. Delete some backups, and run it again.

The server gives deleted data's space back by rewriting all of its files. It begins within 10 seconds of a deletion's end, or of a restart, if the disk has under 800 MB free or has refused a backup. Its log says when that begins and ends. With more room, the files shrink only as the store merges them.
- **The reserve.** Up to 350 MB of the disk is kept for deleting and rewriting, and the journal takes up to about 130 MB more.
- **The time.** On one test machine, rewriting a full disk took about 30 seconds for each 1,000 MB stored, and could take over 50 when the machine was busy. Most of the space comes back near the end. A backup that needs it meanwhile waits for up to 50 minutes, and then fails, so on a large store you may have to run it again. With nothing to wait for, it's refused after 15 seconds.

The space can't come back in these cases:
- **Too little was freed.** The reserve grows and shrinks, and can take up the first few hundred MB. Delete more. A failed backup keeps what it sent for a day, so delete that upload too if you won't run it again.
- **Something else fills the disk,** and takes the freed space or the reserve. Deleting and rewriting may then fail too. Remove other files until 500 MB are free, or move the data folder to a larger disk. The server keeps trying by itself.
- **One of the store's files is damaged,** and the log says "can't rewrite the store's files". Mend it as below.
- **A dry run is under way,** and keeps the files that it's reading. Wait for it, or stop it.

## If the server's disk goes bad
Before the server tells a laptop not to send a chunk, it reads that chunk back and checks it. If it's damaged, the backup is refused with `ERR damaged`, and stays listed as an upload. Any other request that meets damaged data gets the same refusal. The client prints "error: the server's stored data is damaged", and exits with 1. A restore that meets a damaged chunk first prints `client: PATH is damaged on the server`, so run it again with `--except PATH` to get the rest.

The server repairs nothing, and doesn't ask for a damaged chunk again, so **keep copies of the data folder on another disk.** Its files change while it runs, so stop the server, copy the whole folder, and start it again:

    cp -a data /mnt/spare/data-$(date +%F)

Keep several, since damage that nobody has met yet is copied too.

When the refusal appears, act soon. Backups and restores that meet no damage go on, but the store can't merge a damaged file, so in time it takes no more backups, and they fail with `ERR failed`. Don't delete the damaged backups. That mends nothing, and can stop every laptop's `list` and `delete`.
1. Find the file in the server's log, in a line such as `store: 10666744165.table is damaged`.
2. Stop the server, and copy the data folder as it is. If the disk is failing, carry on with that copy on a new one.
3. Replace that file in `data/store` with the file of the same name from a good copy, and start the server. Nothing is lost.
4. The store replaces its files as it merges them, so no copy may have that name. Then use a whole good copy as the data folder, which loses what was saved since, or else an empty folder. Do the same if the log says that the journal is damaged, in which case the server won't start.
5. Have every laptop back up again.

**If the disk loses the end of the store's journal after a crash, the server still starts.** The latest snapshots are then lost, and their ids are given again. So if you doubt the disk after a crash, have every laptop check its `list` and back up again.

## Limits
- Damage is noticed only when the data is read from the disk. A chunk that the store or the system still has in memory counts as read back, so a backup can be confirmed over damage that shows only later.
- Nothing is encrypted, so use it on a network that you trust, or through a tunnel.
- A signed-in laptop can get any chunk that it can name or guess, so laptops that share a server must trust each other that far.
- The server asks for any chunk that it doesn't have now, even one that it once had and reclaimed.
- A snapshot stays until its owner deletes it, and a laptop may have 10,000 backups.
- A file's or folder's name may have 255 bytes. An `ADD` with a longer one gets `ERR bad_listing`. If a snapshot from an earlier server has one, restore it with `--except` of that path.
- A restore is all or nothing, so names that differ only in case need a disk that tells them apart, or a restore each.
- `versions` reads the file's list of chunks in each snapshot, which takes about 2 seconds for each TB that its rows add up to. So a year of a file over 15 GB takes more than 10 seconds, as can a path that would come just after it and isn't there.
- A dry run of several ids looks at every chunk on the server, as does one of a single id while a deletion is being reclaimed. That takes 7 to 30 seconds for each million chunks, which is about 50 GB, and longer if hundreds of the named backups share them.
- The client makes every restore by `PICK`, and uses `CLEAR` and `FREES`, so upgrade the server before the laptops.
- A file that's merely open for writing gets no warning. Close a database before backing it up.
- There's no quota of bytes, so one laptop can fill the server's disk.

On one test machine, a first backup of 4 GB ran at 80 MB/s, a repeat at 200 MB/s and a restore at 400 MB/s, with the server in 150 MB of memory. Reclaiming those 4 GB took 20 seconds. `versions` took under half a second for 365 snapshots of 50,000 files, which slow/year.py checks against a limit of 10.

## The protocol
A request is a line of words. A refusal is `ERR word` (share/protocol.stet explains each), and ends the connection.

| Send | Get |
|-|-|
| `LOGIN token`, first of all | `OK` |
| `BEGIN label` | `OK id`. The connection then takes only `ADD` and `FINISH`, until it has finished. |
| `ADD n`, and n entries (1 to 1,000) | `NEED k`, and k `CHUNK` lines. Send those chunks' bytes in that order, with nothing between them, and get `OK`. |
| `FINISH` | `OK`, once the snapshot is on disk |
| `RESTORE id` | The entries, with each `CHUNK` line followed by its bytes, and then `OK` |
| `PICK id n`, and n choices (0 to 1,000) | The same, for the chosen entries and the folders above them. If a chunk is damaged, the reply has all that comes before it, then `DAMAGED`, and then `ERR damaged`. |
| `FILES id n`, and n choices | The chosen `FOLDER` and `FILE` lines, with `SIZE bytes` after each `FILE`, and then `OK` |
| `VERSIONS`, and a line with a path | `OK n`, and n lines of `id started bytes version label` |
| `LIST` | `OK n stored-bytes`, and n lines of `id snapshot\|upload started bytes frees label` |
| `DELETE id` | `OK freed-bytes` |
| `CLEAR n`, and n lines with an id (1 to 1,000) | Any number of `WAIT` lines, and then `OK freed-bytes`, once they're all deleted |
| `FREES n`, and n lines with an id | The same, with the bytes that `CLEAR` would free. It changes nothing. |

An entry is `FOLDER mode path`, `FILE mode path` or `CHUNK sha256 size`, and a file's chunks follow it. A mode is octal, a hash is hex, a path is percent-encoded and has at most 4,096 bytes once decoded, each name in it has at most 255, and a chunk has 1 to 262,144. Entries go depth first, with each folder's names in the order of their bytes.

A choice is a line, `ONLY path` or `EXCEPT path`, that works as the client's option does. An `ONLY` that an `EXCEPT` covers gets `ERR bad_request`. If the snapshot lacks any of the paths, the whole reply is `ABSENT path`, and the connection stays open. Otherwise a reply to `RESTORE`, `PICK` or `FILES` is whole only if it ends with `OK`.

In `CLEAR` and `FREES`, a repeated id counts once. If any isn't yours, the whole reply is `ABSENT id`, for the lowest. Nothing is deleted, and the connection stays open. `WAIT` only says that the server is still at work. It stops that work if you hang up, or close just your sending side, and it then begins no `DELETE` either. So keep the connection open until the reply. A `CLEAR` that ends with a refusal or no answer may have deleted some of its backups.

## What's proved
The proofs take the store's word for what its tables do and for when a change is saved, and the library's for SHA-256. So they don't cover a disk that damages what it has saved. They're about a state that began empty and that only this server has changed, and they don't rule out a panic. Reading your command or request, and writing the answer, are only tested.

**Of the server's state,** after every change that it can make, however uploads and deletions are interleaved:
- Every chunk that a snapshot or an open upload has listed is stored, apart from those that the upload has been asked for and not yet sent. A stored chunk's bytes match its hash and size.
- A snapshot goes only when its owner deletes it. So does an open upload, unless it has saved nothing for 24 hours by the server's clock. An expiry also spares the uploads that it's told are still connected, but finding those is only tested. While a backup is there, it loses no page or chunk, and a snapshot doesn't change at all.
- As long as the store can save it, a laptop with fewer than 10,000 backups can begin an upload. Each page of its listing (one `ADD`) is accepted if it's well formed and passes the test of its order, and so are the chunks that it's asked for. It can finish once it has sent those, and that leaves a snapshot with all of its pages and chunks.
- Reading a snapshot gives the entries that were added, and for each chunk, bytes that match its name.
- An upload is asked for exactly those chunks of a page that aren't stored, each once.
- A backup's FREES is the size of the chunks that it uses and no other backup does. Deleting it reports that figure, and frees exactly that much, less any chunk that an upload takes up before it's reclaimed.
- Backups are deleted one at a time, and each goes whole or not at all. So a `delete` that fails or is stopped may still have deleted some. Once their space is reclaimed, no chunk is stored that no backup uses.
- Of the chunks that a dry run looks at, it picks exactly those that the named backups use and no other does, even while a deletion is being reclaimed. The total for several backups is only tested, for a dry run and for a deletion.
- The check of a laptop's ids passes them if they're all its own backups, and otherwise gives the lowest that isn't.
- A list has each of its owner's backups once, and no others. Its total is the size of all the stored chunks.
- `versions` starts from a list of all your finished snapshots, and no others.
- Restoring, looking into or deleting someone else's backup gets the same refusal as one that doesn't exist.

**Of a connection:**
- Each request acts for the laptop that signed in, and a restore, a `FILES` or a deletion touches only a backup that it names. So nobody is given someone else's listing.
- `CLEAR` deletes nothing until all of its ids have been found to be that laptop's.
- A dry run's request, `FREES`, changes nothing. That it refuses someone else's ids is only tested.
- A connection adds only to the upload that it began, and `FINISH` gets its `OK` only after the store has saved the change that made that upload a snapshot.
- Before an upload is finished, each chunk that it listed has had bytes checked against its name since that upload began.

**Of the rule that chooses files and folders by their paths:**
- It chooses exactly what an `--only` covers, or everything if there's none, less what an `--except` covers, by whole names.
- For a restore, it adds the folders above those, and nothing else.

**Of the client:**
- If a file stays as it is, and is read with no failure or warning, the chunks that are listed for it add up to the file, in order.
- If a file stays as it is, but a read of it fails, the chunks that are listed for it add up to its beginning. The warning, and the size that it gives, are only tested.
- A cut falls within the limits on a chunk's size.
- A dry run sends no request but `FREES`. That `--dry-run` makes it one, and that `delete` sends just the ids that you typed, are only tested.
- The client exits with 3 only after a backup that ran to its end, and never for a failure.

## What's checked at run time
- The server checks each chunk that arrives, or that it reads back for an upload, against its name. The client checks each one that's restored, and creates the folder only if all of them match.
- The pool checks that the store's search for a chunk's holders gives no other chunk's. A total that overflows, or a page or chunk that's missing, is a panic, and saves nothing. Any of these ends one connection, with `ERR failed`, or one attempt to reclaim space, and the server goes on.

## What's only tested
The tests in src/tests run both programs on a simulated network, disk and clock, and the scripts in test/ run the built programs. They check the following, which no proof covers.
- The server parses requests, saves the entries that were sent, and writes the right replies, including the whole of a restore's. Those replies are compared with a plain model.
- `PICK` and `FILES` send just the entries that are chosen, each with its own chunks or size, and notice a path that's absent.
- `CLEAR` deletes every backup that it names, and frees what `FREES` said if nothing came between them.
- A deletion stops if its laptop hangs up, and the next `list` is final.
- `versions` finds a file in each snapshot and numbers its contents, and a PATH that's printed can be read back.
- Damage or a deletion never makes a short answer look whole, and the right file is named as damaged.
- Confirmed snapshots and deletions survive crashes, power failures and a failing disk.
- The bytes that are checked for a chunk that isn't sent are the stored ones, and a request that meets damaged data gets `ERR damaged`.
- The tests of a page's order and of its names' lengths refuse just the listings that couldn't be restored.
- Space is reclaimed, and a silent upload is deleted, without being asked for.
- Freed space goes back to a disk that needs it, and a backup waits for it. slow/full_disk.py checks that with the built programs, on an emulated disk of 4,000 MB.
- The server waits for a laptop whose disk is slow.
- A stopped restore leaves the whole folder or nothing.
- The rest of the client works, and so a laptop's files come back as they were. That includes walking the folder, sending the listing, and warning of just the files and folders that change or can't be opened or read.
