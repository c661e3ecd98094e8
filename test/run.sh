#!/bin/sh
# Runs the built program, $PROGRAM, in an empty folder.
set -e

echo '{"nodes": ["a", "b"], "links": [{"name": "ab", "between": ["a", "b"]}]}' > net.json
test "$("$PROGRAM" --topology net.json)" = "2 nodes, 1 links"
