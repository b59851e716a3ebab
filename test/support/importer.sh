# Scripts source this from the project's top. It leaves them in a new project that has added the
# package, and `$package` names the package's folder.

package=$PWD
folder=$(mktemp -d)
trap 'rm -rf "$folder"' EXIT

stet new "$folder/importer" tool empty
cd "$folder/importer"
stet add "$package" books/picturebook
rm -f src/main.tests

# Releases the program on standard input, with `must not panic` at its top.
release() {
  { printf 'must not panic\n\n'; cat; } | tee src/main.stet
  stet release
}
