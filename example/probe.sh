#!/bin/sh
# A probe of simulated servers, which sends no traffic. Usage: probe.sh SOURCE DESTINATION [NODE]
case $2 in
  db2) echo "connection refused" >&2; exit 1 ;;
  backup) sleep 600 ;;  # This server never answers.
  db1) sleep 1; echo 941.2 ;;
  *) sleep 1; echo 887.5 ;;
esac
