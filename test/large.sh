#!/bin/sh
# Runs the built program, $PROGRAM, on days far larger than a real one.
set -eu

# day JOBS TECHNICIANS SEATS TRANSFER_MINUTES LONGEST_JOB SPACING_M
# Prints a calm day of 24 hours, at a farm of 300 turbines.
day() {
  awk -v jobs="$1" -v people="$2" -v seats="$3" -v transfer="$4" -v longest="$5" -v spacing="$6" '
    function comma(i) { return i ? "," : "" }
    function skills(i) { return sprintf("\"skills\":[\"s%d\",\"t%d\"]", i % 7, i % 5) }
    BEGIN {
      printf "{\"harbour\":{\"name\":\"H\",\"east_m\":0,\"north_m\":0},"
      printf "\"boat\":{\"speed_knots\":22,\"seats\":%d,\"transfer_minutes\":%d},", seats, transfer
      printf "\"leave_after\":\"00:00\",\"back_by\":\"24:00\",\"return_minutes\":30,"
      printf "\"wave_limit_m\":1.5,\"waves_m\":{"
      for (i = 0; i < 24; i++) printf "%s\"%02d:00\":1", comma(i), i
      printf "},\"turbines\":["
      for (i = 0; i < 300; i++)
        printf "%s{\"name\":\"T%d\",\"east_m\":%d,\"north_m\":%d}",
          comma(i), i, spacing * (i % 20), spacing * int(i / 20)
      printf "],\"technicians\":["
      for (i = 0; i < people; i++) printf "%s{\"name\":\"P%d\",%s}", comma(i), i, skills(i)
      printf "],\"jobs\":["
      for (i = 0; i < jobs; i++)
        printf "%s{\"name\":\"J%d\",\"turbine\":\"T%d\",\"minutes\":%d,\"people\":%d,%s}",
          comma(i), i, i * 37 % 300, 1 + i * 53 % longest, 2 + i % 2, skills(i)
      print "]}"
    }'
}

expect_equal() {
  [ "$2" = "$3" ] || { echo "$1: expected $3, but got $2"; exit 1; }
}

day 1000 100 24 10 400 1000 > backlog.json
"$PROGRAM" backlog.json --rounds 100 > plan
dropped=$(grep -c ' drop off ' plan)
expect_equal "pickups" "$(grep -c ' pick up ' plan)" "$dropped"
expect_equal "jobs left" "$(grep -c '^J[0-9]' plan)" "$((1000 - dropped))"
"$PROGRAM" - --rounds 100 < backlog.json | cmp - plan

# The most stops that a day can have is one in each of its 1440 minutes.
day 2000 200 200 1 3 0 | "$PROGRAM" - --rounds 10 > plan
expect_equal "stops" "$(grep -c -e ' drop off ' -e ' pick up ' plan)" 1440

# With hundreds of teams out after a rough hour, there are the most ways to move a pickup.
day 600 300 300 1 300 0 | sed 's/"02:00":1/"02:00":2/; s/"people":[23]/"people":1/g' \
  | sed 's/"skills":\[[^]]*\]/"skills":[]/g' | "$PROGRAM" - --rounds 10 > plan
expect_equal "pickups" "$(grep -c ' pick up ' plan)" 600

# The day on which every plan is tried has the most teams if each job needs any four of the eight.
day 4 8 8 3 60 100 | sed 's/"people":[23]/"people":4/g; s/"skills":\[[^]]*\]/"skills":[]/g' \
  | "$PROGRAM" - --rounds 0 > plan
expect_equal "pickups" "$(grep -c ' pick up ' plan)" 4

# at_sea TEAMS [MINUTES_APART]
# Takes up a day from standard input at midnight, with person N out on job N until minute N, or with
# the teams ready this many minutes apart.
at_sea() {
  sed 's/}$//'
  awk -v teams="$1" -v apart="${2:-1}" 'BEGIN {
    printf ",\"so_far\":{\"now\":\"00:00\",\"boat_at\":\"T0\",\"aboard\":[],\"done\":[],\"out\":["
    for (i = 0; i < teams; i++) {
      printf "%s{\"job\":\"J%d\",\"turbine\":\"T%d\",", i ? "," : "", i, i * 37 % 300
      ready = (i + 1) * apart - 1
      printf "\"team\":[\"P%d\"],\"ready_at\":\"%02d:%02d\"}", i, ready / 60, ready % 60
    }
    print "]}}"
  }'
}

# The most teams for which the answer is exact, with a backlog of new jobs.
day 1000 100 24 10 400 500 | at_sea 12 | "$PROGRAM" - --rounds 100 > plan
expect_equal "jobs cut short" "$(grep -c 'cut short' plan)" 0
expect_equal "pickups" "$(grep -c ' pick up ' plan)" "$(($(grep -c ' drop off ' plan) + 12))"

# The most teams that can be fetched in a day, and one more.
day 1441 1441 1441 1 3 0 > crowded.json
at_sea 1440 < crowded.json | "$PROGRAM" - --rounds 10 > plan
expect_equal "pickups" "$(grep -c ' pick up ' plan)" 1440
expect_equal "jobs cut short" "$(grep -c 'cut short' plan)" 0

code=0
at_sea 1441 < crowded.json | "$PROGRAM" - > plan 2> error || code=$?
expect_equal "exit code" "$code" 1
expect_equal "bytes printed" "$(($(wc -c < plan)))" 0
expect_equal "verdicts" "$(grep -c 'no safe plan was found' error)" 1
expect_equal "teams named" "$(grep -c ': on T' error)" 1441

# moored
# Gives a day from standard input a mooring beside turbine T0.
moored() {
  sed 's/^{/{"mooring":{"name":"Buoy","east_m":0,"north_m":0,"min_stay_minutes":1},/'
}

# The most stays that a day can have is 720, each of a minute, with a pickup after it.
day 720 720 720 1 3 0 | at_sea 720 2 | moored | "$PROGRAM" - --rounds 10 > plan
expect_equal "pickups" "$(grep -c ' pick up ' plan)" 720
expect_equal "stays" "$(grep -c ' moor ' plan)" 720
