#!/bin/sh
# Runs README.md's two programs in a new project, and checks that they print what it says.
set -e
package=$PWD
project=$(mktemp -d)
trap 'rm -rf "$project"' EXIT

# Prints the nth block of README.md that's in this language.
block() {
  awk -v fence="\`\`\`$1" -v wanted="$2" '
    $0 == "```" { is_inside = 0 }
    is_inside { print }
    $0 == fence && ++count == wanted { is_inside = 1 }
  ' "$package/README.md"
}

check_prints() {
  stet run src/main.stet > printed.txt
  test -s printed.txt
  block text "$1" | diff - printed.txt
}

cd "$project"
stet new . tool empty
block stet 1 > src/main.stet
stet add "$package" local/incremental
check_prints 1

# The second program replaces the first one's main.
{ block stet 1 | sed '/^fn main/,$d'; block stet 2; } > src/main.stet
check_prints 2
