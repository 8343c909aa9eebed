# Gives a script `expect_release`, which releases a program that imports the package, as its users
# would, and checks what it prints. Such programs aren't files of this project, since its proofs
# would then have to cover their keys.
set -e
package=$(pwd)
folder=$(mktemp -d)
trap 'rm -rf "$folder"' EXIT
stet new "$folder/caller" tool empty >/dev/null
cd "$folder/caller"
stet add "$package" local/howsorted >/dev/null

# Once a release has anything to prove, as it does for this other package, it also proves the claims
# on our types and what our helpers require, for the program's own keys.
(cd .. && stet new other package empty >/dev/null)
cat >../other/other.stet <<'END'
pub module

pub fn half(n: Int) -> Int {
  proved require n % 2 == 0

  n / 2
}
END
stet add ../other local/other >/dev/null

release_and_run() {
  stet release >../log 2>&1 || { cat src/main.stet ../log; exit 1; }
  printed=$(out/main)
  [ "$printed" = "$1" ] || { echo "expected \"$1\", and not \"$printed\""; exit 1; }
}

# Releases the program on standard input, and then the same with a call of the other package. Each
# has to print $1.
expect_release() {
  cat >../main.stet
  cp ../main.stet src/main.stet
  release_and_run "$1"

  echo "import local/other" >src/main.stet
  awk '{ print } /^fn main/ { print "  _ = other.half(2)" }' ../main.stet >>src/main.stet
  release_and_run "$1"
}
