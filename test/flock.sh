# Helpers for the scripts that run $PROGRAM on large flocks.

# Prints that many unrelated cocks and as many hens. All look ordinary, unless a second number is
# given: with 5, every fifth hen is pale.
strangers() {
  awk -v count="$1" -v pale_every="${2:-0}" 'BEGIN {
    print "name,sex,looks,father,mother"
    for (i = 1; i <= count; i++) {
      print "m" i ",male,ordinary,,"
      print "f" i ",female," (pale_every && i % pale_every == 0 ? "pale" : "ordinary") ",,"
    }
  }'
}

# Prints a closely interbred flock from a seed, a number of generations and the pairs in each. Every
# pair has two sons and two daughters, and the next pairs are drawn from those. Every bird can still
# breed.
flock() {
  awk -v state="$1" -v generations="$2" -v pairs="$3" '
    function below(n) { state = state * 16807 % 2147483647; return state % n }
    function draw(prefix, name) {
      do { name = prefix below(2 * pairs) } while (name in paired)
      paired[name] = 1
      return name
    }
    BEGIN {
      print "name,sex,looks,father,mother"
      for (g = 0; g < generations; g++) for (i = 0; i < 2 * pairs; i++) {
        if (g > 0 && i % 2 == 0) { father = draw("m" (g - 1) "-"); mother = draw("f" (g - 1) "-") }
        print "m" g "-" i ",male,ordinary," father "," mother
        print "f" g "-" i ",female,ordinary," father "," mother
      }
    }'
}

# That flock has to get its odds and ten pairings, in seconds and not minutes.
expect_ranking() {
  code=0
  report=$(flock "$@" | timeout 90 "$PROGRAM" - --color recessive --max-related 12.5%) || code=$?
  case $code in
    0) echo "$report" | grep -Eq '^ +10  m' ;;
    124) echo "flock $*: too slow"; return 1 ;;
    *) echo "flock $*: exit code $code"; return 1 ;;
  esac
}
