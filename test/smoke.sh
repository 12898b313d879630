#!/bin/bash
# Starts the built server, opens a room over a real socket, and stops it.
set -e
"$PROGRAM" --listen "127.0.0.1:$PORT" > ready &
server=$!
trap 'kill $server 2> /dev/null || true' EXIT
for _ in $(seq 200); do [ -s ready ] && break; sleep 0.1; done

exec 3<> "/dev/tcp/127.0.0.1/$PORT"
echo "host pub" >&3
timeout 20 grep -q "You're the host" <&3

kill $server
wait $server
