# Reviews

## 2027-01-07, at bc79bcc
One bug was found. Everything here was seen on the built server and client.

### Bug: a stopped `delete` removes a backup later, after `list` has shown it as untouched
**Input.** Bo has snapshots 1 to 10 of a folder of 20,000 small files. Ann has snapshots 11, 12 and 13 of a folder with one file.
1. Bo runs `delete 1 2 3 4 5 6 7 8 9 10`, which takes about 5 seconds.
2. 0.1 s later, Ann runs `delete 11 12 13`. It has to wait, and after another 0.1 s she presses Ctrl-C.
3. Once her client has exited, Ann runs `list`, and then `restore 11 --into r`.
4. Once Bo's command is done, Ann runs `delete 11 12 13`, for those that `list` said were left.

**The right answer.** Either step 3's `list` lacks 11, or 11 stays. The ticket says that if a deletion is cut short, "each of its backups is either deleted or untouched, and `list` shows which". README.md says the same of stopping the client, tells her to "run `delete` again with those that are left", and says that the server "stops that work if you hang up".

**What it did.** In step 3, `list` showed 11, 12 and 13, and 11 restored. About a second later, with no command of Ann's running, the server deleted 11. Step 4 printed "client: you have no backup 11" and "error: there's no such backup", and exited with 1. This happened in 6 tries of 6, and also with a single id. So someone who stops a mistaken `delete`, and checks that the snapshot is safe, still loses it.

### Gaps for the owner to decide
None is counted as a bug. The first is new, and README.md or NOTES.md names the others, at least in part.
1. **A file that's moved during a backup can be left out with no warning.** While a 200 MB file `big` was being read, I moved `z/thesis` to `a/thesis`. The snapshot had neither, and the client exited with 0.
2. **A routine clear-out can stop every laptop's `list` and `delete`.** With one bit flipped on the disk, in a chunk that only snapshot 1 used, `delete --dry-run 1 2` printed its total as usual. `delete 1 2` then deleted 1, kept 2, and failed with "the server's stored data is damaged". So did every `list` and `delete` from then on, and Bo's `list` after a restart, so `list` couldn't show which had gone. README.md says not to delete damaged backups, but only a restore would have shown that this one was.
3. **A snapshot doesn't record its warnings.** A file that changed while it was read got its warning and exit 3. But `restore` later gave it back with no warning and exit 0, and `list` and `versions` showed nothing odd. A change through a memory mapping got no warning even during the backup, and restored with its old beginning and its new end.
4. **A journal that loses its end after a crash loses confirmed snapshots, and only the log hints at it.** I killed the server, and cut off or zeroed the journal's last 150 KB. It started, snapshot 4 was an upload, snapshot 5 was gone, and the next backup was given id 5. After a clean stop, the same damage kept it from starting.
5. **`delete` takes an upload that's still running.** `list` shows it just like an abandoned one, and the running backup then fails with "there's no such backup".
6. **One laptop can guess another's short file.** Bo found Ann's `salary 51234` with one `ADD` of 999 guesses.
7. **A dry run of two tiny backups looks at the whole server.** For two of 1 byte each, it took 2.8 s beside 600,000 other chunks. At README.md's rate, that's 2 to 10 minutes for each TB stored.
8. **A `CLEAR` whose sender closes just its sending side deletes its first backup, and gets no reply.** `CLEAR 3` deleted one of the three.

### Tried, with no fault found
- 40 rounds against a model, in which two laptops upload overlapping chunks at once, and then clear some out, alone, during other uploads, or with the server killed and restarted. Dry runs, totals, FREES and every restore agreed with it.
- Deleting 1,000 snapshots that share 1,000 chunks (54 s, at an even pace), and SIGTERM during a deletion.
- With the server in 512 MB, a dry run and a deletion of 600,000 chunks while another laptop backed up and restored 1.5 GB. Disk space came back after deleting 0.5 GB and 1.5 GB.
- Odd and extreme ids, and `--dry-run` misspelled, repeated and in each position.
- 43 awkward names, each pasted from `files` into `files`, `versions` and `restore`. Also a sparse file of 3 GB, hard links, mode 000, a growing file, a folder reached through a link, and odd targets for `--into`.
- Each of the store's files halved or removed, which gave either whole answers or a refusal to start, and a second server on the same folder.

I didn't try a full disk, a bad sector, a disk that ignores case, or a user other than root.

## 2027-01-07, a second review, at 38eb0b3
One more bug was found. The code hasn't changed since the review above, and I didn't retry its findings. Everything here was seen on the released server and client.

### Bug: deleting snapshots doesn't give their space back, so a full server stays full
**Input.** The server's disk has 16,000 MB. (An MB here is 2^20 bytes. I had no small disk, so a tracer gave the server `ENOSPC`, and the matching free space, at that size of its data folder.)
1. Back up a new random file of 1,000 MB again and again, until the 16th backup fails with "the server is out of space".
2. Run `delete 1 2 3`. It prints "freed 3145728000 bytes", and `list`'s total falls by that much.
3. Leave the server idle for 10 minutes, and then back up a new file of 500 MB.

**The right answer.** The backup finishes, since it needs a sixth of what was freed. SPEC.md has the server reclaim space and report "how much space each deletion would free". NOTES.md's rule 3 says that "deleting it frees" those bytes, and it says that the store's files "shrink a little later". Making room is what `delete` is for.

**What it did.** Step 3 failed with "error: the server is out of space". The data folder had gone only from 15,532 MB to 15,464 MB. I then deleted one more snapshot at a time, and tried again 90 seconds after each. The backup finished only once 7 of the 15 snapshots were gone. So a user who believes the error gives up nearly half of her snapshots to save 500 MB.
- With a disk of 4,000 MB and snapshots of 250 MB, I deleted 1,000 MB. In 2 tries of 3, the 500 MB backup was refused 10 minutes later, and again after a restart. In the third it finished, but after a restart, a repeat of it with nothing to send was refused.
- It shows without the tracer too, on a disk with plenty of room. Make 14 snapshots of 250 MB, and run `delete 1 2 3`, which says that it freed 750 MB. `du` of the data folder went from 3,875 MB to 3,846 MB, and was still that after 15 idle minutes. In another run, the space did come back after a restart, and once a large share was deleted.

### Gaps for the owner to decide
None is counted as a bug, and no document mentions them.
1. **A folder that's replaced during a backup is saved as a mix of the two, with exit 0.** While a 200 MB `p/a` was being read, I renamed `p` away and put a new `p` in its place, as an updater does. The snapshot had the old `p/a` and the new `p/b`, and lacked the new `p/c`. It's akin to the first review's gap 1.
2. **Extended attributes and the setuid, setgid and sticky bits are dropped with no warning.** Mode 4755 came back as 755, and `user.tag` was gone. README.md names only times and owners as left out, and says that a restore keeps the modes.
3. **A restore that's stopped with Ctrl-C leaves its files in a hidden folder, and says nothing.** `--into src/back` left 167 MB in `src/.partial-tree-of-back`, and the next backup of `src` took that in. Restoring to the same name again cleared it away.

### Tried, with no fault found
- Failed system calls in the client, one at a time: about 270 backups and 130 restores, with errors in listing, opening, reading, writing, syncing and renaming. Exit 0 always meant a whole tree, and no failed restore left a partial one under its name.
- A failed write or sync in the server, and then a kill and a restart (29 runs, in 17 of which a request failed). Every confirmed snapshot restored, and every confirmed deletion held.
- On a full disk, `list`, dry runs and `delete` worked, and snapshots restored afterwards.
- README.md's steps for a damaged file, with one bit flipped. They lost nothing, though the log names the file only a few seconds after the refusal.
- A client with none of root's capabilities, on 12 awkward modes of files and folders. Also folders 2,047 deep with 256 descriptors, and paths on either side of 4,096 bytes.
- Every byte in a name, and about 70 names that look like the protocol's words, HTTP, options, or the client's own temporary names and escapes.
- A folder of 1,100,000 files, a file of over 4 GB, and a backup of the server's own data folder.
- Clearing out 30 snapshots of 50,000 files (62 s), while another laptop's commands each took under 3 s.
- 40 backups at once, with the server in 512 MB. It took 16, which all restored, and told the rest that it was busy.

I didn't try a real full disk or bad sector, a disk that ignores case, a slow network, or a user other than root.
