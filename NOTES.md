# Notes

## Rules that must always hold
1. Every peso of a bin's pay and bonus goes to a picker. None is lost, and none is made up.
2. I get an equal share, to within a peso, of each bin that my crew filled while I was with it, and
   nothing from any other bin.
3. I never get less for a day than the hourly minimum for my hours, however good my other days were.
4. Nobody is in two places at once, so no hour is paid twice.
5. The blocks' costs add up to exactly what the pickers are paid, top-ups included.
6. A block is flagged when too many of its hours needed a top-up, and only then.
7. Only I and the manager see my pay. Only the manager sets rates, and only a crew's own foreman or
   the manager keeps its log, except that a move to another crew ends my open stint, correcting the
   move's start changes that end, and removing the move undoes it.
8. A sheet or a cost that isn't marked provisional doesn't change when a missing check-out is given.
9. No check-in or correction by another crew's foreman takes me off a bin that's already logged.
10. A refused entry changes nothing.
11. If a mistaken move is put right before anything else is logged, it leaves no trace in any sheet or
    cost. Removing it is as if it had never been made, and correcting its time is as if it had been
    logged at that time.
12. Each peso is paid once. At every closing, all I've been paid, less what I still owe, is exactly the
    total of my daily sheets through that day. Pesos that are held over for me count as a negative debt.
13. A closed payroll never changes.
14. No slip pays me less than the minimum for its days' hours, even in cash.
15. Every slip of a cash payroll can be paid in 10-peso coins.
16. Paying in cash never holds back 10 pesos or more of what I'm due.
17. Waiting for a closing never changes the time that my work is logged at.

## Other rules
SPEC.md and README.md give the rest.

### Pay
- "Present" means checked in with the bin's crew, on its block, when it was filled, however recently
  the picker arrived. A bin that's filled at the moment of a move goes to the picker who leaves, and one
  at midnight belongs to the day that it ends.
- Each day, a crew's odd pesos start with its lowest account id. A crew that stays together ends the day
  within a peso of each other. In one that's split between blocks, the same picker may get the odd peso
  of every bin.
- A bin pays its rate whatever it weighs, and even if it fails its check or nobody checks it. Its weight
  only counts towards the cost per kilo.
- All time between a check-in and a check-out counts, so an unpaid break is a check-out and a check-in.
- An hour needed a top-up if the picker got one that day, and its block paid her less than the minimum
  for her time there.
- Everyone who's signed in can read the rates, so a foreman can work out what a picker earned in their
  crew. A picker knows that a crewmate's share of a bin is within a peso of their own, and can tell
  that one of them isn't checked out.

### The log
- A check-in or a check-out of several pickers is done for all of them or none.
- A move, a check-out or a correction that would leave a bin with nobody is refused. Remove the bin first.
- A correction only counts for a time that it changes. Sending the same end again, or correcting only
  the start, leaves the end to be undone with the move. Sending the same start again moves no other end.
- Times are cut to whole seconds, and can't be later than the entry's arrival. Replies give them in UTC.
- When a crew is handed over, its new foreman keeps its whole log, including its past days.

### Which refusal comes first
- An entry that would break rule 9 is refused for that before it's refused for leaving a bin with nobody.
- A foreman's entry on a closed day gets any 400 or 404 first, and then `day_closed`. A retry of one
  that was accepted, under the same `Idempotency-Key`, still gets its first reply.
- A write with a name in its query gets any 401 or 403 first, or 404 or 405 if there's no such route.

### Inputs and tokens
- A rate, a bonus or a minimum is at most 1,000,000 pesos. A bin weighs at most 10,000 kilos, in
  tenths of a kilo.
- A block's grape and slope never change, so one that has been worked on keeps them even if they're
  wrong. Grapes match whatever their case, but accents count.
- An `expected_total` of null counts as left out.
- The first manager's token only changes with `ADMIN_TOKEN`. Replacing or revoking it is refused.
- A token is shown once. Asking again makes a new one, even under the same `Idempotency-Key`.
