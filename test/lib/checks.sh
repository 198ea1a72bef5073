# Builds the library for C, and gives each script in test/ what it needs to run named checks.
set -e

project=$PWD
work=$project/tmp/$(basename "$0" .sh)
rm -rf "$work"
stet build --lib c oysters.stet -o "$work/bin"
PATH=$work/bin:$PATH

# Builds hosts/c/NAME.c as the command NAME.
compile() {
  cc -O2 -Wall -Wextra -Werror -iquote "$work/bin" "$project/hosts/c/$1.c" "$project/hosts/c/fake_tray.c" \
    "$work/bin/liboysters.a" -pthread -lm -o "$work/bin/$1"
}

# Runs a function or a command in an empty folder of its own. If it fails, the script stops and names it.
check() {
  trap "echo 'FAILED: $1'" EXIT
  mkdir "$work/$1"
  (cd "$work/$1"; "$1")
  trap - EXIT
  echo "passed: $1"
}
