#!/bin/sh
# Starts Chromium for test/play.sh, with its networking inside the browser's own process.
# A separate network process outlives the browser, and saves a file in the profile's folder just as
# Stet is deleting it. A check that had passed would then sometimes fail with ENOTEMPTY.
exec "$REAL_CHROME" --enable-features=NetworkServiceInProcess2 "$@"
