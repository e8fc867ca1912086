#!/bin/sh
# Times $PROGRAM on four winters of Scandinavia's size. Run it in an empty folder.
exec "$(dirname "$0")/../test/several_winters.py" 70
