# Notes

## Rules that must always hold
1. Every peso of a bin's pay and bonus goes to a picker. None is lost, and none is made up.
2. I get an equal share, to within a peso, of each bin that my crew filled while I was with it, and
   nothing from any other bin.
3. I never get less for a day than the hourly minimum for my hours, however good my other days were.
4. Nobody is in two places at once, so no hour is paid twice.
5. The blocks' costs add up to exactly what the pickers are paid, top-ups included.
6. A block is flagged when too many of its hours needed a top-up, and only then.
7. Only I and the manager see my pay. Only the manager sets rates, and only a crew's own foreman or
   the manager keeps its log, except that a move to another crew ends my open stint, correcting the
   move's start changes that end, and removing the move undoes it.
8. A sheet or a cost that isn't marked provisional doesn't change when a missing check-out is given.
9. No check-in by another crew's foreman costs me my share of a bin that's already logged.
10. A refused entry changes nothing.
11. If a mistaken move is removed before anything else is logged, every sheet and cost is as if it had
    never been made.
12. Each peso is paid once. At every closing, all I've been paid, less what I still owe, is exactly the
    total of my daily sheets through that day. Pesos that are held over for me count as a negative debt.
13. A closed payroll never changes.
14. No slip pays me less than the minimum for its days' hours, even in cash.
15. Every slip of a cash payroll can be paid in 10-peso coins.
16. Paying in cash never holds back 10 pesos or more of what I'm due.
17. Waiting for a closing never changes the time that my work is logged at.
18. If a move's time is corrected before anything else is logged, every sheet and cost is as if it had
    been logged at that time.
19. No correction by another crew's foreman takes me off a bin that's already logged.

## Other rules
- A day runs from midnight to midnight in mainland Chile (America/Santiago). A stint stays within
  one, so a night crew checks out and in again at midnight. A bin at midnight belongs to the day
  that it ends.
- "Present" means checked in with the bin's crew, on its block, when it was filled, however recently
  the picker arrived. A bin that's filled at the moment of a move goes to the picker who leaves.
- A bin's odd pesos go round the crew in turn, starting each day with the lowest account id. So a
  crew that stays together ends the day within a peso of each other. In one that's split between
  blocks, the same picker may get the odd peso of every bin.
- A bin pays its rate whatever it weighs. Its weight only counts towards the cost per kilo.
- A bin that passes its quality check earns the bonus in its rate. One that fails, or that nobody
  checks, earns none, but is still paid in full.
- A bonus counts towards the minimum, so the top-up is what bin pay and bonuses together fall short by.
- A top-up is charged to the blocks that paid the picker less than the minimum for the time spent
  there, in proportion to how far each fell short. Only those hours count as having needed one.
- "Too many" hours is more than 25%, unless the manager asks for another percentage.
- Without a check-out, a picker's time runs until now, or at most until midnight. Until a foreman
  gives the end, their sheet is provisional. So is that of anyone who shared a bin with them, and the
  cost of their block and of any that paid one of those pickers less than the minimum that day.
- Everyone who's signed in can read the rates, so a foreman can work out what a picker earned in their
  crew. A picker knows that a crewmate's share of a bin is within a peso of their own, and can tell
  that one of them isn't checked out.
- The minimum is worked out to the second, and rounded up to a peso once for the day. All time
  between check-in and check-out counts, so an unpaid break is a check-out and a check-in.
- A rate or a minimum holds from its day until the next one's. It can be replaced, but not removed.
  A saved rate whose grape no block has stays, and can't be replaced until one does.
- Work can't be logged until its day has a minimum, nor a bin until its block has a rate.
- A bin that nobody was present for is refused, and so is a move, a check-out or a correction that
  would leave a bin with nobody. Remove the bin first.
- An entry that would break rule 9 or 19 is refused for that before it's refused for leaving a bin with
  nobody.
- An end only counts as corrected once a correction changes it. Sending the same end again, or
  correcting only the start, leaves it to be undone with the move.
- An end that was saved before the service recorded moves is never undone by a removal, and doesn't
  follow a correction.
- An end only follows a start that changes. So a gap that an older build left before a corrected move
  stays until that start is changed again, or the end is corrected.
- A payroll is final, and the log isn't. Sheets and costs follow the log, and a change to a closed
  day's pay is an adjustment on the next payroll.
- Every day up to the last payroll's `through` is closed, worked or not. Only a manager can change its
  log. An entry that races a closing is counted in it, or treated as coming after it.
- A foreman's entry on a closed day gets any 400 or 404 first, and then `day_closed`. A retry of one
  that was accepted, under the same `Idempotency-Key`, still gets its first reply.
- An overpayment is taken back only from what a slip would pay above its minimum. The rest stays owed.
- A debt is never forgiven, or repaid outside a payroll. A picker who leaves while she owes has a slip
  of 0 on every later payroll, except on a cash one if she owes less than 10 pesos.
- A cash slip is rounded down to a multiple of 10, or up if down would be less than its minimum. For a
  picker who stays on the minimum, those advances add up, by at most 9 pesos a payroll.
- A slip's minimum is the one in force when it's closed. One that's backdated later is an adjustment.
- A write with a name in its query gets any 401 or 403 first, or 404 or 405 if there's no such route.
- An `expected_total` of null counts as left out.
- A check-in or a check-out of several pickers is done for all of them or none.
- Times are cut to whole seconds, and can't be later than the entry's arrival. Replies give them in UTC.
- A block's grape and slope never change, so one that has been worked on keeps them even if they're
  wrong. Grapes match whatever their case, but accents count.
- A rate, a bonus or a minimum is at most 1,000,000 pesos. A bin weighs at most 10,000 kilos, in
  tenths of a kilo.
- The first manager's token only changes with `ADMIN_TOKEN`. Replacing or revoking it is refused.
- A token is shown once. Asking again makes a new one, even under the same `Idempotency-Key`.
