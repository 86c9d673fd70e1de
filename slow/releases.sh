#!/bin/sh
# Releases each example in README.md, and checks what it prints. Run it from the project's top.
exec test/importers.sh release
