#!/bin/sh
# Runs README.md's example as a user would, and compares what it prints with what's shown there.
set -e
package=$PWD
folder=$(mktemp -d)
trap 'rm -rf "$folder"' EXIT
block() { sed -n "/^\`\`\`$1\$/,/^\`\`\`\$/p" "$package/README.md" | sed '1d;$d'; }

cd "$folder"
stet new example tool empty
cd example
stet add "$package" grid/digital
block stet > src/main.stet
stet run src/main.stet > "$folder/printed"
block text | diff - "$folder/printed"
