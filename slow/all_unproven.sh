#!/bin/sh
# Runs test/large_register.py with all 3,000 inquiries closed as unproven, which takes ten to 25 minutes.
set -e
cd "$(dirname "$0")/.."
stet build
top=$PWD folder=$(mktemp -d) port=${PORT:-8095}
trap 'rm -r "$folder"' EXIT
cd "$folder"
UNPROVEN=3000 PROGRAM="$top/tmp/main" PORT=$port URL="http://127.0.0.1:$port" python3 "$top/test/large_register.py"
