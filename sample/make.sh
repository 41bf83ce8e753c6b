#!/bin/sh
# Makes a small, flawed delivery and its declarations in the new folder $1.
set -eu
mkdir "$1"
cd "$1"

one_white_pixel=iVBORw0KGgoAAAANSUhEUgAAAAEAAAABCAAAAAA6fptVAAAACklEQVR4nGP4DwABAQEAsTj2FAAAAABJRU5ErkJggg==

stamp() { printf 'ACME%04d' "$1"; }

# Starts the volume $1.
volume() {
  volume=$1
  mkdir -p "delivery/$volume/IMAGES" "delivery/$volume/DATA"
  index=delivery/$volume/DATA/$volume
  record BEGBATES ENDBATES BEGATTACH ENDATTACH
}

record() { printf 'þ%sþ\024þ%sþ\024þ%sþ\024þ%sþ\r\n' "$@" >> "$index.dat"; }

# Adds the pages from $1 to $2 as one document, in the family that runs from $3 to $4.
document() {
  record "$(stamp "$1")" "$(stamp "$2")" "$(stamp "$3")" "$(stamp "$4")"
  document_break=Y
  for number in $(seq "$1" "$2"); do
    page=$(stamp "$number")
    echo "$one_white_pixel" | base64 -d > "delivery/$volume/IMAGES/$page.png"
    printf '%s,%s,IMAGES\\%s.png,%s,,,\r\n' "$page" "$volume" "$page" "$document_break" >> "$index.opt"
    document_break=
  done
}

volume VOL001
document 1 4 1 9
document 5 9 1 9
document 13 20 13 20
rm delivery/VOL001/IMAGES/ACME000[78].png

volume VOL002
document 1 4 1 9
document 19 25 19 25
cp delivery/VOL002/IMAGES/ACME0025.png delivery/VOL002/IMAGES/ACME0044.png

cat > declared.csv <<END
Declared,First,Last,Volume,Note
span,ACME0001,ACME0030,,letter of 3 May
withheld,ACME0010,ACME0012,,privileged
replaced,ACME0001,ACME0004,VOL002,redactions lifted
END
