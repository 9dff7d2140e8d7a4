#!/bin/sh
# Talks to the built program through pipes, a line at a time, and does whatever its hints say. This
# would hang if a reply were held back until the next line came.
set -eu
mkfifo typed shown

play() {
  timeout 30 "$PROGRAM" "$@" < typed > shown &
  exec 3> typed 4< shown
  advice=
  outcome=lost
  while IFS= read -r line <&4; do
    case $line in
      *'Try: '*) advice=${line#*Try: } ;;
      *'you are RIGHT'*) outcome=won ;;
      '['*) echo "${advice:-hint}" >&3; advice= ;;
    esac
  done
  exec 3>&- 4<&-
  wait $!
  [ $outcome = won ] || { echo "the hints lost with $*"; exit 1; }
}

for tide in neap ordinary spring; do
  for number in $(seq 1 20); do play --tide $tide --case "$number"; done
done
