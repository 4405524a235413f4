# The steps that the scripts in test/ share. Each script gets its own folder, $work.
set -eu

work=$(mktemp -d)
trap 'rm -rf "$work"' EXIT

# Builds a .stet file as $work/program.
build() { stet build "$1" -o "$work/program"; }

# Builds and runs a .stet file, and fails unless it prints just what's on standard input.
expect_output() {
  cat > "$work/expected"
  build "$1"
  "$work/program" > "$work/printed"
  diff "$work/expected" "$work/printed"
}
