#!/bin/sh
# A release has to stop on each mistake too, with the same message. Making one proves all the
# claims, which can take over a minute. Run this from the project's top.
exec sh test/misuse.sh release --no-tests
