#!/bin/sh
# Runs README.md's example as a new user would, and checks that it prints what README.md shows.
set -eu

package=$PWD
work=$(mktemp -d)
trap 'rm -rf "$work"' EXIT

block() { sed -n "/^\`\`\`$1\$/,/^\`\`\`\$/{/^\`\`\`/!p;}" "$package/README.md"; }

stet new "$work/app" tool empty > /dev/null
cd "$work/app"
stet add "$package" local/cartogram > /dev/null
block stet > src/main.stet
stet run src/main.stet > "$work/printed"
block text | diff - "$work/printed"
