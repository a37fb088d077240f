# Shared by the scripts that try the package from a separate program. Source it from the project's
# top. It makes $folder, which is removed when the script ends.
folder=$(mktemp -d)
trap 'rm -rf "$folder"' EXIT
caller="$folder/caller/out/main"

# Releases the program on standard input as $caller. It adds the package as a user would, since the
# prover treats a dependency differently.
release_caller() (
  package=$(pwd)
  stet new "$folder/caller" tool empty < /dev/null
  cd "$folder/caller"
  cat > src/main.stet
  stet add "$package" workshop/soundpanel
  stet release
)
