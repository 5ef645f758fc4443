#!/bin/sh
# Starts Chromium for test/play.sh, with its network service inside the main process.
# As a process of its own, that service outlives the browser, and saves a file in the profile's
# folder while screenshots.mjs is removing it. The run then fails with ENOTEMPTY.
exec chromium --enable-features=NetworkServiceInProcess2 "$@"
