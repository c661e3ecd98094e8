#!/bin/sh
# Real processes that become the prober's children by an unusual route.
set -e

echo '{"nodes": ["a", "b"], "links": [{"name": "ab", "between": ["a", "b"]}]}' > net.json
printf 'a b\nb a\n' > pairs.txt

# Compares the report's lines, apart from their waiting times.
expect_report() {
  printf '%s\n' "$@" > expected
  awk 'NR > 1 { $5 = ""; print }' report | tr -s ' ' | diff expected -
}

# A background job of the shell that the prober replaces isn't blamed on a probe that times out.
cat > hangs <<'END'
#!/bin/sh
if [ "$1" = a ]; then sleep 60; fi
echo 940
END
chmod +x hangs

sh -c 'sleep 90 & echo $! > job.pid; exec "$@"' sh \
  "$PROGRAM" --topology net.json --pairs pairs.txt --timeout 3s ./hangs > report || test $? = 1
kill "$(cat job.pid)"
expect_report 'a b timed-out - ab' 'b a measured 940 ab'

# Nor is a daemon that such a job leaves behind during one probe blamed on a later probe.
cat > daemonizes <<'END'
#!/bin/sh
for _ in $(seq 300); do [ -e began ] || sleep 0.1; done
(sleep 90 & echo $! > daemon.pid)
touch detached
END

cat > hangs_second <<'END'
#!/bin/sh
touch began
until [ -e detached ]; do sleep 0.1; done
if [ "$1" = b ]; then sleep 60; fi
echo 940
END
chmod +x daemonizes hangs_second

printf 'a b\nb a\na b\n' > three.txt
sh -c './daemonizes & exec "$@"' sh \
  "$PROGRAM" --topology net.json --pairs three.txt --timeout 3s ./hangs_second > report || test $? = 1
kill "$(cat daemon.pid)"
expect_report 'a b measured 940 ab' 'b a timed-out - ab' 'a b measured 940 ab'

# If the process that watches a probe's tree is killed, as it may be when memory runs out, the
# probe's helper lives on. It keeps the link until it exits.
cat > loses_watcher <<'END'
#!/bin/sh
if [ "$1" = a ]; then
  head -c 2000000 /dev/zero  # This is more than a pipe holds, so the start is over when it ends.
  sh -c 'sleep 3; touch released' > /dev/null 2>&1 &
  kill -KILL $PPID
  wait
fi
test -e released && echo 940
END
chmod +x loses_watcher

"$PROGRAM" --topology net.json --pairs pairs.txt ./loses_watcher > report || test $? = 1
expect_report 'a b failed - ab killed by signal 9' 'b a measured 940 ab'
