# What the scripts share. It has no #! line, so it isn't run as a test.

# Runs the judge, saves what it prints in the file out, and checks its exit code and first line
# against two patterns. It leaves the exit code in $code.
#   expect CODE LINE ARGUMENT...
expect() {
  expected="$1 $2"
  shift 2
  code=0
  timeout 60 "$PROGRAM" "$@" > out || code=$?
  got="$code $(head -n 1 out)"
  case $got in
    $expected) ;;
    *) echo "$*: expected $expected, but got $got"; exit 1 ;;
  esac
}
