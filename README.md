# Backup Without Repeats

A TCP backup server for an office's laptops, and a client for it. The client cuts files wherever a rolling checksum hits a pattern, and sends the list. The server asks only for the chunks that it doesn't have, checks each against its SHA-256 hash, and shares them among all snapshots. It says how much space deleting each snapshot would free, and reclaims that while other uploads go on.

## Running it
Build both programs with `stet release`. Give each laptop a name and a token of 16 or more random characters, and start the server:

    export TOKENS=ann:5f2c9e41b7a8d063,bo:c81d44f09be2a7f5
    out/main --listen 127.0.0.1:7070 --data data &

Then, as a laptop:

    export BACKUP_TOKEN=5f2c9e41b7a8d063
    out/client --server 127.0.0.1:7070 backup monday src
    out/client --server 127.0.0.1:7070 list
    out/client --server 127.0.0.1:7070 restore 1 --into /tmp/restored
    out/client --server 127.0.0.1:7070 delete 1

In `list`, FREES is the space that deleting that backup would free. If a backup is interrupted, run it again within a day, and what the server saved isn't sent twice.

A snapshot has files and folders, and a restore keeps private ones private and executable ones executable. It has no times or owners. The client warns, finishes the snapshot and exits with 3 if it leaves out a link, a special file or something that it can't open, or if a file changed while it was read.

Nothing is encrypted, so use it on a network that you trust, or through a tunnel.

## The protocol
A request is a line of words. A refusal is `ERR word` (share/protocol.stet explains each), and ends the connection.

| Send | Get |
|-|-|
| `LOGIN token`, first of all | `OK` |
| `BEGIN label` | `OK id`. The connection then takes only `ADD` and `FINISH`, until it has finished. |
| `ADD n`, and n entries (1 to 1,000) | `NEED k`, and k `CHUNK` lines. Send those chunks' bytes in that order, with nothing between them, and get `OK`. |
| `FINISH` | `OK`, once the snapshot is on disk |
| `RESTORE id` | The entries, with each `CHUNK` line followed by its bytes, and then `OK` |
| `LIST` | `OK n stored-bytes`, and n lines of `id snapshot\|upload started bytes frees label` |
| `DELETE id` | `OK freed-bytes` |

An entry is `FOLDER mode path`, `FILE mode path` or `CHUNK sha256 size`, and a file's chunks follow it. A mode is octal, a hash is hex, a path is percent-encoded and has at most 4,096 bytes, and a chunk has 1 to 262,144. Entries go depth first, with each folder's names in the order of their bytes.

## What's proved
These hold of the server's state after every change that it can make, however uploads and deletions are interleaved. They take the store's word for what its tables do, and the library's for SHA-256.
- Every chunk that a snapshot or an open upload has listed is stored, apart from those that the upload has been asked for and not yet sent. A stored chunk's bytes match its hash and size.
- A snapshot never changes until it's deleted. Reading it gives the entries that were added, and for each chunk, bytes that match its name.
- The space that's promised for deleting a backup is the size of the chunks that it uses and no other backup does. The deletion reports that figure, and its steps free exactly that much. An upload that claims one of those chunks in between keeps it.
- Once deletions have been carried out, no chunk is stored that no backup uses.
- An upload is asked for exactly those chunks of a page that aren't stored.
- Reading, listing or deleting a backup takes its owner's name.

Of the client, only that a cut falls within the limits on a chunk's size is proved.

## What's only tested
- Everything on the connection: signing in, passing on the right owner, parsing requests, and sending what the state returned. That includes `LIST` leaving no backup out.
- That confirmed snapshots and deletions survive crashes, power failures and a failing disk.
- That a listing which couldn't be restored is refused, and when a silent upload expires.
- The rest of the client, and so the whole trip from a laptop's files back to files. At run time, it checks each restored chunk's hash, and creates the folder only if all of them match.

On one test machine, a first backup of 6 GB ran at 70 MB/s, a repeat at about 300 MB/s and a restore at 400 MB/s, with the server in 160 MB of memory. Reclaiming those 6 GB took half a minute.
