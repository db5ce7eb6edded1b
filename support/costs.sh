# What the counting scripts in test/ share. `stet eval --cost` counts a call's work and its heap,
# the same on every run.
#
#     echo CALLS | check_costs MODULE COUNT RULE
#
# This makes the calls, one to a line, in MODULE. It fails unless there are COUNT of them and each
# returns true. RULE is awk code that runs after each call, and may refuse(why). It can read:
#
#     argument[1], argument[2], ...   the call's arguments
#     work                            the units of work that it did
#     heap                            the most bytes that it held at once
check_costs() {
  stet eval "$1" --cost | awk -v expected="$2" '
    function refuse(why) { print call ": " why; failed = 1 }

    /PANIC/ { refuse($0) }

    # attempt(:add, 39, 0) => true
    / => / {
      call = substr($0, 1, index($0, " => ") - 1)
      split(substr(call, index(call, "(") + 1), argument, /, |\)/)
      if ($NF != "true") refuse($0)
    }

    # cost: 9716 units of work, and 320 bytes of heap at most
    $1 == "cost:" {
      counted++
      work = $2 + 0
      heap = $7 + 0
      '"$3"'
    }

    END {
      if (counted != expected) refuse(counted + 0 " calls were counted, and not " expected)
      exit failed
    }'
}
