#!/bin/sh
# Starts the built server, opens its first screen in Chromium, and saves a picture in tmp/frames.png.
# It fails on a 500, or if the page is blank, or logs or throws an error.
# It's skipped if Chromium doesn't start. To have it fail instead, as in CI, remove --skip-without-chromium.
cd "$(dirname "$0")/.." || exit

# Stet removes its Chromium profile as soon as Chromium ends, and fails if one of Chromium's helpers
# is still writing there. So Chromium gets a profile in tmp/, which stays until the next run.
if PLAY_CHROMIUM=$(command -v "${CHROME:-chromium}"); then
  export PLAY_CHROMIUM PLAY_PROFILE="$PWD/tmp/play-profile" CHROME="$PWD/support/chromium.sh"
  rm -rf "$PLAY_PROFILE" || exit
fi

exec node "$STET_ROOT/web/browser/screenshots.mjs" --skip-without-chromium "$PROGRAM" tmp/frames.png
