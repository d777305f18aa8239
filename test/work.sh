# What the scripts that count work share. Each of them sources this, and ends with `exit $status`.
#
# stet counts the work, so a slow or busy machine gets the same numbers. A unit is roughly a
# nanosecond. Memory is the most bytes held at once. Both include making the network.
status=0

# Plans a trip on the script's $network, or one for each choice if the trip uses `each`. Both are
# written in bench/grids.stet's terms, and the trip may use the name `network`. The checks below are
# then about those trips. The script stops unless all of them get an answer in its $time_allowed.
measure() {
  measured="network = $network; describe(network, $1)"
  report=$(stet eval bench/grids.stet --cost --json --for "$time_allowed" "$measured" 2>&1) || true

  # This has a line for each trip that got an answer, as WORK:MEMORY:ANSWER.
  finished='"\\"\(.*\)\\""\],"details":\[\],"ending":"finished","work":\([0-9]*\),"peak_bytes":\([0-9]*\)'
  trips=$(printf '%s\n' "$report" | tr '{' '\n' | sed -n "s/.*\"results\":\[$finished.*/\2:\3:\1/p")

  tried=$(printf '%s\n' "$report" | grep -o '"ending":' | wc -l)
  if [ -z "$trips" ] \
      || [ "$(echo "$trips" | wc -l)" -ne "$tried" ] \
      || ! printf '%s\n' "$report" | grep -q '"is_complete":true'; then
    printf 'FAILED: a trip has no answer: %s\n%s\n' "$measured" "$report"
    exit 1
  fi
}

# Takes a pattern that the whole of each trip's answer has to match.
expect_answer() {
  others=$(echo "$trips" | cut -d : -f 3 | grep -vx "$1") || true
  verdict "answer $1${others:+, but got $others}" [ -z "$others" ]
}

# Takes `work` or `memory`, and the most that any trip may take, in millions.
expect_at_most() {
  largest=$(amounts "$1" "$trips" | sort -n | tail -n 1)
  verdict "$1 $((largest / 1000000)) of $2" [ "$largest" -le $(($2 * 1000000)) ]
}

# Keeps the trips that were just measured, for expect_times to compare later ones with.
keep_as_baseline() { baseline=$trips; }

# Takes `work` or `memory`, and how many times its baseline any trip may take. A baseline of one
# trip is for them all. Otherwise it has to have the same choices, so that the trips pair off.
expect_times() {
  times=$(amounts "$1" "$trips" | awk -v baseline="$(amounts "$1" "$baseline" | tr '\n' ' ')" -v most="$2" '
    BEGIN { count = split(baseline, bases, " ") }
    { times = $1 / bases[count == 1 ? 1 : NR] }
    times > largest { largest = times }
    END { printf "%.1f", largest; exit largest > most || (count != 1 && count != NR) }
  ') && is_within=true || is_within=false
  verdict "$1 $times times the baseline, of $2" $is_within
}

# Takes `work` or `memory`, and some trips. Prints how much each of them took.
amounts() {
  case $1 in
    work) echo "$2" | cut -d : -f 1 ;;
    memory) echo "$2" | cut -d : -f 2 ;;
  esac
}

# Takes what was found, and then a command that says whether that's good enough.
verdict() {
  found=$1
  shift
  if "$@"; then echo "ok: $found: $measured"; else echo "FAILED: $found: $measured"; status=1; fi
}
