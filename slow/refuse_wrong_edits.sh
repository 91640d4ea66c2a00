#!/bin/sh
# refuse_wrong_edits.sh [PATCH…]
#
# Checks that the claims still say enough. Each patch in wrong_edits/ breaks a rule that README.md
# calls proved, so `stet prove` has to refuse a copy of the project that has it. A patch that no
# longer applies or compiles shows nothing, and has to be made again for today's code.
project=$(cd "$(dirname "$0")/.." && pwd)
[ $# -gt 0 ] || set -- "$project"/slow/wrong_edits/*.patch
work=$(mktemp -d) || exit 1
trap 'rm -rf "$work"' EXIT

fresh_copy() {
  rm -rf "$work/copy" && mkdir "$work/copy" || exit 1
  for part in package.stet proofs saved src; do cp -R "$project/$part" "$work/copy/" || exit 1; done
}

prove_copy() { (cd "$work/copy" && stet prove) > "$work/log" 2>&1; }

fresh_copy
prove_copy || { cat "$work/log"; echo "FAILED: the proofs don't pass even with no edit"; exit 1; }

status=0
for edit in "$@"; do
  name=$(basename "$edit" .patch)
  fresh_copy
  patch --silent --forward --fuzz=0 -p1 -d "$work/copy" < "$edit" && prove_copy
  case $? in
    3 | 7) echo "refused $name: $(tail -n 1 "$work/log")" ;;
    0) echo "FAILED $name: the proofs pass"; status=1 ;;
    *) echo "FAILED $name: it doesn't apply or compile"; status=1 ;;
  esac
done

exit $status
