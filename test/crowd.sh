#!/bin/sh
# Runs thousands of real probes. Each takes its links as folders, and fails if one is already taken.
set -e

# 60 servers in 6 racks, with a link from each server to its rack and from each rack to the core.
awk 'BEGIN {
  nodes = "\"core\""
  for (r = 0; r < 6; r++) {
    nodes = nodes ", \"r" r "\""
    links = links (r ? ", " : "") "{\"name\": \"r" r "\", \"between\": [\"core\", \"r" r "\"]}"
  }
  for (s = 0; s < 60; s++) {
    nodes = nodes ", \"" s "\""
    links = links ", {\"name\": \"s" s "\", \"between\": [\"" s "\", \"r" int(s / 10) "\"]}"
  }
  print "{\"nodes\": [" nodes "], \"links\": [" links "]}"
}' > net.json

awk 'BEGIN { for (a = 0; a < 60; a++) for (b = 0; b < 60; b++) if (a != b) print a, b }' > pairs.txt

cat > probe <<'END'
#!/bin/sh
set -e
links="s$1 s$2"
if [ $(($1 / 10)) != $(($2 / 10)) ]; then links="$links r$(($1 / 10)) r$(($2 / 10))"; fi
mkdir $links
sleep "$PAUSE"
rmdir $links
echo 940
END
chmod +x probe

expect_all_measured() {
  "$PROGRAM" --topology net.json --pairs "$1" ./probe > report || { grep -v measured report; exit 1; }
  awk '$3 == "measured" { print $1, $2 }' report | diff "$1" -
}

export PAUSE=0
expect_all_measured pairs.txt

# These 30 share no link, but there are only enough descriptors for a few of them at a time.
awk 'BEGIN { for (a = 0; a < 60; a += 2) print a, a + 1 }' > apart.txt
export PAUSE=0.3
ulimit -n 64
expect_all_measured apart.txt
