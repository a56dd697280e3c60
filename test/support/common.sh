# What the scripts share. Each reads this first, from the project's top.
set -e

folder=$(mktemp -d)
trap 'rm -rf "$folder"' EXIT

skip_unless_linux() {
  if [ ! -r /proc/self/status ]; then
    echo "only Linux reports a process's memory this way" > "$SKIP_FILE"
    exit 0
  fi
}

# Makes a new program that has added this package, as a user would, and goes to its folder.
enter_new_program() {
  package=$PWD
  stet new "$folder/user" tool empty > /dev/null
  cd "$folder/user"
  stet add "$package" puzzles/exactset > /dev/null
}
