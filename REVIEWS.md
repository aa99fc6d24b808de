# Reviews

## 2027-01-08, of commit 23e9fd4

No bug was found.

### What was tried
All of this went through separate programs that import the package.
- 60,000 random sessions of submitting, correcting, booking, lifting and advancing, with ties, bad
  input and numbers up to an Int's limits. After every call, an independent model in exact fractions
  checked the refusal, remaining work, bookings, profile, runs, their order and their energy.
- The correction ticket's eight cases, and 100,000 pairs of fractions.
- Nine shapes of 200,000 jobs, such as identical, nested and chained, each with 20,000 bookings. No
  call took over 1.2 s. A million levels, and 100,000 one-tick advances, were quick too.
- `stet release` of the package, and of a caller that says `must only panic explicitly`.

### For the owner to decide
Each of these does what README.md or NOTES.md says, but could hurt a user. The levels are 1, 2 and 4
unless others are given.
1. **Should an amount below the released work stop the job?** Submit 12 units for ticks 0 to 10,
   advance to 4, and correct it to 5. That's refused, since 6 were released, so the worker does 6 more
   that nobody wants unless the caller corrects it again, to 6. This is NOTES.md's open question.
2. **May the worker idle while a job waits for its last tick?** With just level 1, submit 1 unit each
   for 0 to 3000, 1 to 1001 and 1000 to 3000. The worker idles from 1 to 1000, and runs job 1 from 1000
   to 1001. By tick 1000 the peak has risen from 1/1000 to 1, and correcting job 1 to 2 is refused.
3. **Should there be a way to drop a job that hasn't started?** Submit 12 units for 5 to 10. It can be
   corrected to 1 but not to 0, and that unit then makes the queue refuse downtime from 5 to 10.
4. **Should an overload list refused jobs apart?** Submit 12 units for 0 to 10, and then 30 more. The
   refusal blames jobs 0 and 1. The next job that's accepted gets id 1, so a saved refusal blames it.
5. **Should lifts and corrections come in batches?** Among 100,000 jobs and 10,000 bookings, 100 of
   either took 15 s. At that rate, bookings that took 0.2 s to make would take 25 minutes to lift.
6. **Should a clock that goes back be a refusal?** Advancing to 9 and then to 8 panics, which ended the
   calling program. A caller that takes its ticks from a wall clock could meet this.
