# What the scripts here and in slow/ share. Each starts in the package's folder, and sources this.
# It has no #! line, so it isn't run as a test itself.
set -eu

package=$PWD
work=$(mktemp -d)
trap 'rm -rf "$work"' EXIT

fail() {
  echo "$1" >&2
  exit 1
}

# Makes a project that imports the package, and moves into it. The arguments are for `stet new`.
start_importer() {
  cd "$work"
  stet new importer "$@"
  cd importer
  stet add "$package" hvac/saturation
}
