# The scripts here source this from the package's folder. It has no #! line, so it isn't run as one.
package=$PWD

# Moves into a new project that has added the package, as a user would, and removes it on exit. Each
# argument is a line for its program's limits.
new_project() {
  scratch=$(mktemp -d)
  trap 'rm -rf "$scratch"' EXIT

  stet new "$scratch/app" tool empty
  cd "$scratch/app"
  rm -f src/*.tests
  for limit in "$@"; do echo "  $limit" >> package.stet; done
  stet add "$package" tools/recovery
}
