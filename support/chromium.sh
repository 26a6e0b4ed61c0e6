#!/bin/sh
# For test/play.sh: starts $PLAY_CHROMIUM with the given arguments, but with its profile in $PLAY_PROFILE.
for argument; do
  shift
  case $argument in --user-data-dir=*) argument=--user-data-dir=$PLAY_PROFILE ;; esac
  set -- "$@" "$argument"
done
exec "$PLAY_CHROMIUM" "$@"
