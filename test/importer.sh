# The scripts here source this file. It has no #! line, so `stet test --scripts` doesn't run it.

# Moves into a new project that imports the package as local/steady, with the standard input as its
# src/main.stet. The project is removed when the script ends.
enter_importer() {
  package=$PWD
  project=$(mktemp -d)
  trap 'rm -rf "$project"' EXIT
  cd "$project"
  cp "$package/package.stet" .
  mkdir src
  cat > src/main.stet
  stet add "$package" local/steady
}
