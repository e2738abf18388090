#!/bin/bash
# Backs up an awkward tree with the built programs, kills the server, and restores the tree.
set -e
trap 'kill "$server" 2> /dev/null || true' EXIT
export TOKENS=ann:0123456789abcdef BACKUP_TOKEN=0123456789abcdef
umask 022

start_server() {
  "$PROGRAM" --listen "127.0.0.1:$PORT" --data data > ready 2>> server.log &
  server=$!
  for _ in $(seq 300); do
    grep -q listening ready && return
    sleep 0.1
  done
  fail "the server didn't start"
}

client() { "$BIN/client" --server "127.0.0.1:$PORT" "$@"; }
fail() { echo "round_trip: $1"; exit 1; }
stored_bytes() { client list | tail -1 | cut -d' ' -f4; }
modes() { (cd "$1" && find . -mindepth 1 -printf '%m %p\0' | sort -z); }

mkdir -p home/.git home/empty home/many "home/$(printf 'deep/%.0s' $(seq 200))"
mkdir -p "home/$(printf '.partial-tree-of-a/%.0s' $(seq 200))"
mkdir -m 700 home/private
head -c 40000000 /dev/urandom > home/large
head -c 3000000 /dev/zero > home/zeros
: > home/nothing
for name in 'a b' 100% $'two\nlines' $'\xff\xfe' é 'back\slash' -dash many.txt .git/config; do
  echo "$name" > "home/$name"
done
for number in $(seq 1200); do echo "$number" > "home/many/$number"; done
echo secret > home/private/key && chmod 600 home/private/key
echo true > home/script && chmod 755 home/script

start_server
client backup monday home
cp -a home monday

# An insertion costs only the chunks near it.
{ head -c 20000000 monday/large; echo inserted; tail -c +20000001 monday/large; } > home/large
sent=$(client backup tuesday home | cut -d' ' -f7)
[ "$sent" -gt 0 ] && [ "$sent" -lt 2000000 ] || fail "an insertion sent $sent bytes"

kill -9 "$server"
wait "$server" 2> /dev/null || true
start_server
client restore 1 --into restored-monday
diff -r monday restored-monday
cmp <(modes monday) <(modes restored-monday)

# Odd names are pasted back as they're printed.
[ "$(client files 1 'two\x0alines')" = 'file 644 10 two\x0alines' ] || fail "files is wrong"
[ "$(client versions large | awk '{ printf "%s ", $4 }')" = "VERSION 1 2 " ] || fail "versions is wrong"
client restore 1 --only large --only '\xff\xfe' --only ./-dash --only private/key --into part
mkdir chosen
(cd monday && cp -a --parents large $'\xff\xfe' ./-dash private/key ../chosen)
diff -r chosen part
cmp <(modes chosen) <(modes part)

promised=$(client list | awk '$1 == 1 { print $5 }')
before=$(stored_bytes)
[ "$(client delete 1)" = "freed $promised bytes" ] || fail "the deletion didn't free $promised bytes"
[ "$(stored_bytes)" = $((before - promised)) ] || fail "the total didn't go down by $promised"
client restore 2 --into restored-tuesday
diff -r home restored-tuesday

# Links and pipes are left out, and the exit code says so.
mkdir odd && echo kept > odd/file && ln -s file odd/link && mkfifo odd/pipe
code=0
client backup odd odd 2> warnings || code=$?
[ $code = 3 ] && [ "$(grep -c 'left out' warnings)" = 2 ] || fail "odd files gave exit code $code"
grep -qx "client: left out \"odd/link\": it's a link" warnings || fail "a link wasn't called one"
client restore 3 --into restored-odd
[ "$(ls restored-odd)" = file ] || fail "odd files were restored"

# Snapshots 2 and 4 share all that they have, so neither frees anything by itself.
client backup wednesday home
before=$(stored_bytes)
[ "$(client delete --dry-run 4 2 3)" = "would free $before bytes" ] || fail "a dry run is wrong"
[ "$(client delete 4 2 3)" = "freed $before bytes" ] || fail "the deletions didn't free $before bytes"
[ "$(stored_bytes)" = 0 ] || fail "the deletions left some bytes"

kill "$server"
wait "$server" || fail "the server didn't exit cleanly on SIGTERM"
