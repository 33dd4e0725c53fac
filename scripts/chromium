#!/bin/sh
# Starts Chromium for test/play.sh. Its network service is usually a process of its own, which
# outlives the browser and saves a file in the profile just as that's being deleted. Deleting it then
# fails with ENOTEMPTY, so this keeps the service in the browser's process.
PATH=${PATH#*:}  # test/play.sh put this folder first.
exec chromium "$@" --enable-features=NetworkServiceInProcess2
