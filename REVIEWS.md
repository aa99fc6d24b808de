# Reviews

The owner has settled the ten questions of the first two reviews. A job that hasn't started can now be
corrected to 0, the two kinds of id are different types, and a tick in the past counts as now. The
rest stay as built.

## 2027-01-08, of commit 23e9fd4

No bug was found.

### What was tried
All of this went through separate programs that import the package.
- 60,000 random sessions of submitting, correcting, booking, lifting and advancing, with ties, bad
  input and numbers up to an Int's limits. After every call, an independent model in exact fractions
  checked the refusal, remaining work, bookings, profile, runs, their order and their energy.
- The correction ticket's eight cases, and 100,000 pairs of fractions.
- Nine shapes of 200,000 jobs, such as identical, nested and chained, each with 20,000 bookings. No
  call took over 1.2 s. A million levels, and 100,000 one-tick advances, were quick too.
- `stet release` of the package, and of a caller that says `must only panic explicitly`.

### For the owner to decide
Each of these does what README.md or NOTES.md says, but could hurt a user. The levels are 1, 2 and 4
unless others are given.
1. **Should an amount below the released work stop the job?** Submit 12 units for ticks 0 to 10,
   advance to 4, and correct it to 5. That's refused, since 6 were released, so the worker does 6 more
   that nobody wants unless the caller corrects it again, to 6. This is NOTES.md's open question.
2. **May the worker idle while a job waits for its last tick?** With just level 1, submit 1 unit each
   for 0 to 3000, 1 to 1001 and 1000 to 3000. The worker idles from 1 to 1000, and runs job 1 from 1000
   to 1001. By tick 1000 the peak has risen from 1/1000 to 1, and correcting job 1 to 2 is refused.
3. **Should there be a way to drop a job that hasn't started?** Submit 12 units for 5 to 10. It can be
   corrected to 1 but not to 0, and that unit then makes the queue refuse downtime from 5 to 10.
4. **Should an overload list refused jobs apart?** Submit 12 units for 0 to 10, and then 30 more. The
   refusal blames jobs 0 and 1. The next job that's accepted gets id 1, so a saved refusal blames it.
5. **Should lifts and corrections come in batches?** Among 100,000 jobs and 10,000 bookings, 100 of
   either took 15 s. At that rate, bookings that took 0.2 s to make would take 25 minutes to lift.
6. **Should a clock that goes back be a refusal?** Advancing to 9 and then to 8 panics, which ended the
   calling program. A caller that takes its ticks from a wall clock could meet this.

## 2027-01-08, a second review, of commit 40b5723

No bug was found.

### What was tried
All of this went through separate programs that import the package.
- 672 random sessions with up to 2,168 unfinished jobs, and clocks near 2^31, 2^32, 2^53 and 2^63. After
  every call, a new model in exact fractions checked the refusal, remaining work, bookings, busiest
  interval, paces and order of runs, and the energy with power as speed to the 2nd, 3rd and 7th.
- The same sessions in JavaScript and Wasm builds, which gave the same answers, byte for byte. Both
  also got `to_float` right for 20,000 fractions, including some too large or too small for a float.
- One queue through 5,000,000 rounds of submitting, booking, correcting, lifting and advancing. It
  didn't slow down, and its memory stayed under 15 MB.
- Arrivals among 10,000 standing bookings (0.4 ms each), and three batches of
  100,000 jobs whose sizes and windows span many powers of two (0.4 s at most).
- Changing a copy of a queue, 50 tasks that share one, refusals in a log, an Int's and an i128's
  limits as arguments, the demo and slow/importer.sh.

### For the owner to decide
The first review's six questions are still open. These also break no rule, but could hurt a user. The
levels are 1, 2 and 4 unless others are given.
1. **Should there be a way to report an outage that can't be refused?** Submit 12 units for ticks 0 to
   10. The pump then breaks until 8, but booking 0 to 8 is refused as an overload. Unless the caller
   first corrects the job down, advancing to 8 counts 10 units as done while the pump stood still.
   Telling the queue late doesn't help either: after advancing to 4, booking 2 to 5 is accepted as 4
   to 5, and the 2 units that were released for ticks 2 to 4 still count as done.
2. **Should a queue survive a restart?** It can't be saved: a record that holds one can be neither
   `Json` nor `Bytes`, and no call lists the unfinished jobs with their windows. A caller has to keep
   its own records, and either replay every call or submit what's left under new ids. README.md
   doesn't say so.
3. **Should job ids and booking ids be different types?** Book 2 to 6, submit 12 units for 0 to 10,
   and pass the job's id to `lift`, as someone might who wants to withdraw the job. That compiles and
   succeeds, since both ids are 0. The booking is gone, and the worker runs through the downtime.
4. **Is a full replanning still acceptable for a large backlog?** With levels 1 and 2^40, submitting
   10,000 scattered jobs one at a time took 77 s, and 20,000 took 5 minutes. The downtime ticket allows
   this and README.md warns of it, but a caller who wants each job's own refusal can't use a batch.
