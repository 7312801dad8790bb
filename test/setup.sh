# Each script sources this from the package's folder. It leaves that folder's path in $package, and
# moves to a new project that imports the package. This file has no #! line, so it isn't run itself.
set -eu

package=$PWD
importer=$(mktemp -d)
trap 'rm -rf "$importer"' EXIT
cd "$importer"
stet new . tool empty
stet add "$package" ops/steplimits
