# Scripts source this from the project's top. It leaves them in a new project that has added the
# package, and `$package` names the package's folder.

package=$PWD
folder=$(mktemp -d)
trap 'rm -rf "$folder"' EXIT

stet new "$folder/importer" tool empty
cd "$folder/importer"
stet add "$package" books/picturebook
rm -f src/main.tests

# Releases the program on standard input, with `must not panic` at its top.
release() {
  { printf 'must not panic\n\n'; cat; } | tee src/main.stet
  stet release > report.txt 2>&1 || { cat report.txt; exit 1; }

  # A release has to prove each `proved require` that it reaches. If one calls ordinary code, even
  # through a spec function, it's only proved on the assumption that the code returns. No guard may
  # rest on that, so it stops some program's release, even if it doesn't stop this one's.
  if grep 'the code that it calls return' report.txt; then exit 1; fi
}
