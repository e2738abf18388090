# Notes

## Open questions
- **May a laptop get a chunk just by naming it?** The server asks only for chunks that it doesn't have, so a signed-in caller who knows a chunk's hash can learn that somebody stored it, and can restore it. We took the office's laptops to trust each other that far.
- **Does "never seen" include chunks that were reclaimed?** We took it to mean "doesn't have now". A reclaimed chunk is asked for again, and two uploads that list a new chunk at the same time are both asked for it. It's stored once.
- **Who decides that a snapshot is old?** The spec gives no age, so a snapshot stays until its owner deletes it.

## Rules that must always hold
1. A snapshot that I was told is finished restores byte for byte, even after a crash.
2. No deletion takes a chunk that my snapshot or my open upload relies on.
3. The space that I'm promised for deleting a snapshot is exactly the bytes that only it uses, and deleting it frees them.
4. I'm never asked for a chunk that the server already has.
5. Nobody can put wrong bytes under a chunk's name.
6. Nobody else can list, restore or delete my snapshots.
