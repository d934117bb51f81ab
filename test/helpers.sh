# What the shell scripts share.

# refused MESSAGE COMMAND...
# The command has to exit with 1, print nothing, and have the message in its standard error, which
# is left in the file `error`.
refused() {
  message=$1
  shift
  status=0
  "$@" > output 2> error || status=$?
  test "$status" = 1
  grep -qF -- "$message" error
  test ! -s output
}
