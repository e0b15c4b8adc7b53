#!/bin/sh
# Checks that README.md's example runs in a new program, and prints what README.md says.
set -eu

package=$PWD
program=$(mktemp -d)
trap 'rm -rf "$program"' EXIT
cd "$program"

# Prints the lines of README.md's code block in this language.
block() {
  sed -n "/^\`\`\`$1\$/,/^\`\`\`\$/p" "$package/README.md" | sed '1d;$d'
}

stet new . tool empty
stet add "$package" local/riskset
block stet > src/main.stet
block text > expected.txt
stet run src/main.stet > printed.txt
diff expected.txt printed.txt
