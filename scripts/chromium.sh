#!/bin/sh
# Starts $REAL_CHROME for test/play.sh, with its network service inside its main process.
# As a process of its own, that service outlives a killed Chromium, and saves its state in the
# profile just as the profile is being removed. The removal then fails, with ENOTEMPTY.
exec "$REAL_CHROME" --enable-features=NetworkServiceInProcess2 "$@"
