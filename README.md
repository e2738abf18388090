# Backup Without Repeats

A TCP backup server that stores each chunk once, however many snapshots use it.
