# The programs that are described without --programs. README.md gives the format.

# -c, -filter:v and the like are left out on purpose, since they override -c:v and -vf.
program ffmpeg
  per-file-options
  input          -i
  value          -c:v -codec:v -vcodec
  value          -c:a -codec:a -acodec
  value          -c:s -codec:s -scodec
  value          -b:v
  value          -b:a
  value          -crf
  value          -preset
  value          -pix_fmt
  value          -f
  value          -r
  value          -s
  value          -ar
  value          -ac
  value          -ss
  value          -t
  value          -to
  value          -map
  mixed-value    -vf
  mixed-value    -af
  mixed-value    -filter_complex
  mixed-value    -movflags
  flag           -an
  flag           -vn
  flag           -sn
  flag           -shortest
  ignored-flag   -y
  ignored-flag   -hide_banner
  ignored-flag   -nostdin
  ignored-flag   -stats
  ignored-flag   -nostats
  ignored-value  -loglevel -v
  ignored-value  -threads
  operands       output output...

# A document's pictures are found from the working folder.
program pandoc
  uses-working-folder
  output         -o --output
  input          --reference-doc
  value          -f --from -r --read
  value          -t --to -w --write
  flag           -s --standalone
  flag           --toc --table-of-contents
  ignored-flag   --verbose
  ignored-flag   --quiet
  operands       input input...

# The levels, -d and -z are left out on purpose, since the last one given wins.
program xz
  flag           -c --stdout --to-stdout
  flag           -k --keep
  flag           -e --extreme
  value          -S --suffix = .xz
  ignored-flag   -f --force
  ignored-flag   -v --verbose
  ignored-flag   -q --quiet
  ignored-value  -T --threads
  operands       input input...
  environment    XZ_OPT XZ_DEFAULTS
