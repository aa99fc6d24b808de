#!/bin/sh
# Checks that a caller's program doesn't compile if it passes one kind of id for the other.
set -eu

mkdir -p tmp
scratch=$(mktemp -d tmp/mixed_ids_XXXXXX)
trap 'rm -rf "$scratch"' EXIT
status=0

# Checks a program that takes `id` from the expression $1, and uses it in the statement $2.
compiles() {
  cat >"$scratch/caller.stet" <<END
import slowly { Downtime, Job, Levels, Queue }

fn main() {
  (downtime, job) = (Downtime { start: 2, end: 6 }, Job { work: 12, release: 0, deadline: 10 })
  var queue = Queue(Levels([1, 2, 4]))
  (booked, submitted) = (queue.book(downtime), queue.submit(job))
  id = $1
  $2
}
END
  stet check "$scratch/caller.stet" >"$scratch/report" 2>&1
}

accepted() {
  if ! compiles "$1" "$2"; then
    echo "\`$2\` should compile, with id = $1"
    cat "$scratch/report"
    status=1
  fi
}

rejected() {
  if compiles "$1" "$2" || ! grep -q 'error: type-mismatch' "$scratch/report"; then
    echo "\`$2\` should be a type mismatch, with id = $1"
    status=1
  fi
}

is_job_id() {
  accepted "$1" 'queue.correct(id, 1)'
  accepted "$1" '_ = queue.remaining(id)'
  rejected "$1" 'queue.lift(id)'
}

is_booking_id() {
  rejected "$1" 'queue.correct(id, 1)'
  rejected "$1" '_ = queue.remaining(id)'
  accepted "$1" 'queue.lift(id)'
}

# Prints an expression that gives $3, if the call $1 fails with a refusal that matches $2.
refused() { echo "{ $1; return } catch $2 { $3 }"; }

# These are all the ways in which the package hands out an id.
is_job_id 'submitted'
is_job_id 'queue.submit_all([job])[0]'
is_job_id 'queue.upcoming()[0].job'
is_job_id 'queue.advance_to(1)[0].job'
is_job_id '(queue.profile().busiest else return).jobs[0]'
is_job_id "$(refused '_ = queue.book(downtime)' ':no_time_for(named)' 'named')"
is_job_id "$(refused 'queue.correct(submitted, 1)' ':unknown_job(named)' 'named')"
is_job_id "$(refused 'queue.correct(submitted, 1)' ':finished(named)' 'named')"
for call in '_ = queue.submit(job)' '_ = queue.book(downtime)' 'queue.correct(submitted, 1)'; do
  is_job_id "$(refused "$call" ':overload(overload)' 'overload.interval.jobs[0]')"
done

is_booking_id 'booked'
is_booking_id 'queue.book_all([downtime])[0]'
is_booking_id 'queue.bookings()[0].id'
is_booking_id "$(refused 'queue.lift(booked)' 'unknown' 'unknown.id')"

exit $status
