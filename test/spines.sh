#!/bin/sh
# Steers real probes between four leaves through each of four spines, and then carries them over.
# Each takes its links as folders, and fails if one is already taken.
set -e

awk 'BEGIN {
  for (n = 0; n < 4; n++) nodes = nodes ", \"leaf" n "\", \"spine" n "\""
  for (n = 0; n < 16; n++) {
    leaf = "leaf" int(n / 4)
    spine = "spine" n % 4
    servers = servers (n ? ", " : "") "\"" n "\""
    links = links (n ? ", " : "") "{\"name\": \"s" n "\", \"between\": [\"" n "\", \"" leaf "\"]}"
    links = links ", {\"name\": \"" leaf spine "\", \"between\": [\"" leaf "\", \"" spine "\"]}"
  }
  print "{\"nodes\": [" servers nodes "], \"servers\": [" servers "], \"links\": [" links "]}"
}' > net.json

awk 'BEGIN {
  for (a = 0; a < 16; a++) for (b = 0; b < 16; b++) for (n = 0; n < 4; n++) {
    if (int(a / 4) != int(b / 4)) print a, b, "via spine" n
  }
}' > pairs.txt

# Each line has a figure of its own.
cat > probe <<'END'
#!/bin/sh
set -e
links="s$1 leaf$(($1 / 4))$3 leaf$(($2 / 4))$3 s$2"
mkdir $links
sleep 0.01
rmdir $links
echo $((10000 * $1 + 100 * $2 + ${3#spine}))
END
chmod +x probe

awk '{
  path = "s" $1 ",leaf" int($1 / 4) $4 ",leaf" int($2 / 4) $4 ",s" $2
  print $1, $2, "measured", 10000 * $1 + 100 * $2 + substr($4, 6), path
}' pairs.txt > expected

expect_survey() {
  "$PROGRAM" --topology net.json --pairs pairs.txt --results results.jsonl "$1" > report ||
    { grep -v measured report; exit 1; }
  awk 'NR > 1 { print $1, $2, $3, $4, $6 }' report | diff expected -
}

expect_survey ./probe
expect_survey false
