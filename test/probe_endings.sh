#!/bin/sh
# Real probes end in each way, and their helpers are gone before their links are used again.
set -e

cat > net.json <<'END'
{"nodes": ["hub", "good", "refuses", "crashes", "floods", "litters", "hangs", "island"],
 "links": [{"name": "1", "between": ["hub", "good"]},
           {"name": "2", "between": ["hub", "refuses"]},
           {"name": "3", "between": ["hub", "crashes"]},
           {"name": "4", "between": ["hub", "floods"]},
           {"name": "5", "between": ["hub", "litters"]},
           {"name": "6", "between": ["hub", "hangs"]}]}
END

cat > pairs.txt <<'END'
hub good
hub refuses
hub crashes
hub floods
hub litters
hub hangs
hub island
hangs good
litters good
END

# The helpers that `litters` and `hangs` start leave the process group and ignore SIGTERM. The
# probes that follow them on those links fail if a helper is still there.
cat > probe <<'END'
#!/bin/sh
start_helper() {
  setsid sh -c 'trap "" TERM; echo $$ > "$0.pid"; exec sleep 60' "$1" &
}

case $2 in
  good)
    if [ "$1" != hub ]; then
      pid=$(cat "$1.pid") || exit 8
      if kill -0 "$pid"; then exit 9; fi
    fi
    echo 940.5 ;;
  refuses) echo 'connection refused' >&2; exit 7 ;;
  crashes) kill -KILL $$ ;;
  floods) yes | head -c 20000000; echo 12 ;;
  litters) start_helper litters; echo 940.5 ;;
  hangs) start_helper hangs; wait ;;
esac
END
chmod +x probe

cat > expected <<'END'
SOURCE DESTINATION RESULT MBIT/S PATH DETAIL
hub good measured 940.5 1
hub refuses failed - 2 exit code 7: connection refused
hub crashes failed - 3 killed by signal 9
hub floods measured 12 4
hub litters failed - 5 left processes running
hub hangs timed-out - 6
hub island unreachable - - no route at hub
hangs good measured 940.5 6,1
litters good measured 940.5 5,1
END

code=0
"$PROGRAM" --topology net.json --pairs pairs.txt --timeout 5s --grace 1s ./probe > report || code=$?
awk '{ $5 = ""; print }' report | tr -s ' ' | diff expected -
test "$code" = 1

# The probe behind the one that hung has waited for the timeout and the grace period.
awk '$1 == "hangs" && $5 < 6 { print "waited only " $5; exit 1 }' report

# SIGTERM stops the running probe and its helper, and both pairs are still reported.
rm hangs.pid
printf 'hub hangs\nhangs good\n' > pairs.txt
"$PROGRAM" --topology net.json --pairs pairs.txt --grace 1s ./probe > report &
prober=$!
for _ in $(seq 300); do [ -s hangs.pid ] || sleep 0.1; done
kill -TERM $prober
code=0
wait $prober || code=$?
test "$code" = 143
test "$(grep -c ' failed .* interrupted$' report)" = 2
test ! -e "/proc/$(cat hangs.pid)"
