#!/bin/sh
# Real probes print a figure and then end in each way. Only a proper ending keeps its figure, in the
# report and in the results file, and the next run probes just the others.
set -e

cat > net.json <<'END'
{"nodes": ["a", "b", "c", "d", "e", "f", "g", "h", "i", "j", "k", "l"],
 "links": [{"name": "ab", "between": ["a", "b"]}, {"name": "cd", "between": ["c", "d"]},
           {"name": "ef", "between": ["e", "f"]}, {"name": "gh", "between": ["g", "h"]},
           {"name": "ij", "between": ["i", "j"]}, {"name": "kl", "between": ["k", "l"]}]}
END
printf 'a b\nc d\ne f\ng h\ni j\nk l\n' > pairs.txt

cat > probe.sh <<'END'
echo 940
case $1 in
  a) trap 'exit 0' TERM; sleep 30 & wait ;;
  c) exit 3 ;;
  e) kill -KILL $$ ;;
  g) sleep 30 & ;;
  i) printf 'trying\nno \033"answer"\n\n' >&2; exit 7 ;;
esac
END

survey() { "$PROGRAM" --topology net.json --pairs pairs.txt --results results.jsonl "$@" > report; }

code=0
survey --timeout 4s --grace 1s sh probe.sh || code=$?
diff - report <<'END'
SOURCE  DESTINATION  RESULT     MBIT/S  WAITED/S  PATH  DETAIL
a       b            timed-out       -     0.000  ab
c       d            failed          -     0.000  cd    exit code 3
e       f            failed          -     0.000  ef    killed by signal 9
g       h            failed          -     0.000  gh    left processes running
i       j            failed          -     0.000  ij    exit code 7: no �"answer"
k       l            measured      940     0.000  kl
END
test "$code" = 1

sed 's/,"ended":"[^"]*"}$//' results.jsonl | LC_ALL=C sort > saved
diff - saved <<'END'
{"source":"a","destination":"b","result":"timed-out","mbits":null,"waited":0,"path":["ab"],"nodes":["a","b"],"detail":""
{"source":"c","destination":"d","result":"failed","mbits":null,"waited":0,"path":["cd"],"nodes":["c","d"],"detail":"exit code 3"
{"source":"e","destination":"f","result":"failed","mbits":null,"waited":0,"path":["ef"],"nodes":["e","f"],"detail":"killed by signal 9"
{"source":"g","destination":"h","result":"failed","mbits":null,"waited":0,"path":["gh"],"nodes":["g","h"],"detail":"left processes running"
{"source":"i","destination":"j","result":"failed","mbits":null,"waited":0,"path":["ij"],"nodes":["i","j"],"detail":"exit code 7: no �\"answer\""
{"source":"k","destination":"l","result":"measured","mbits":940,"waited":0,"path":["kl"],"nodes":["k","l"],"detail":""
END

survey sh -c 'echo 1'
diff - report <<'END'
SOURCE  DESTINATION  RESULT    MBIT/S  WAITED/S  PATH  DETAIL
a       b            measured       1     0.000  ab
c       d            measured       1     0.000  cd
e       f            measured       1     0.000  ef
g       h            measured       1     0.000  gh
i       j            measured       1     0.000  ij
k       l            measured     940     0.000  kl    from an earlier run
END
