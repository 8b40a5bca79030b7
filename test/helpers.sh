# What the scripts in this folder share. It has no #! line, so `stet test` doesn't run it by itself.
set -eu

# Scripts run side by side, so each has a folder of its own. It has to be inside the package, or the
# programs there couldn't import it.
work=tmp/$(basename "$0" .sh)
mkdir -p "$work"
trap 'rm -rf "$work"' EXIT

source=$work/program.stet
program=$work/program

# Builds the program that's on standard input, with any options for `stet build`.
build() {
  cat > "$source"
  stet build "$source" "$@" -o "$program"
}

# Runs that program, which has to succeed and print just this text.
expect_output() {
  "$program" > "$work/output"
  cat "$work/output"
  printf '%s\n' "$1" | diff - "$work/output"
}

# Takes a language, a number and perhaps a heading. Prints that one of README.md's blocks in that
# language, counting from the heading or else from the top. Its import is changed to work here.
readme_block() {
  awk -v fence="\`\`\`$1" -v wanted="$2" -v heading="${3-}" '
    heading != "" && $0 != heading { next }
    { heading = "" }
    inside && /^```/ { exit }
    inside { sub(/import boards\//, "import "); print }
    $0 == fence && ++count == wanted { inside = 1 }
    END { exit !inside }
  ' README.md
}
