# Reviews

## 2027-01-08, at 6b4834a
**No bug found.**

### What I tried, on the running service
- About 3,200 random entries over 70 days, with backdated rates and minimums, and 49 payrolls, 36 of
  them in cash. Each slip matched its preview and a model that I wrote, and the pay matched the cost
  report. Refusals changed nothing, and removing a move undid it.
- Midnight, both of Chile's clock changes, and odd names, dates, weights, cursors and values of `cash`.
- A stranger, each role, another crew's foreman, a replaced foreman and a revoked token.
- Repeats under one `Idempotency-Key`, of a bin, a check-in of 600 and a closing.
- Six closings at once on two copies, while 40 foremen logged. Killing a copy during a closing, and
  retrying on the other. Nothing was lost or paid twice.
- A payroll of 3,000 pickers and 60 days (4 s), and 300 pickers reading their seasons at once (12 s).

### Gaps, for the owner to decide
Each follows the rules as they're written, and I saw each happen. The worst are first. Unless it says
otherwise, a bin pays 24,000, the minimum is 3,000, and Ana and Beto check in with Red at 08:00.

1. **Correcting a move's time leaves the hours between unpaid.** Blue's foreman checks Ana in as of
   09:00, and corrects that to 12:00. Red fills bins at 10:00 and 11:00, and both crews check out at
   13:00. Her Red stint still ends at 09:00, so she gets 6,000 and Beto 48,000, instead of 24,000 each.
   Nothing warns of it. You ruled that correcting a stint never changes another. Should the reply at
   least show the gap? Today the foreman has to know to remove the move and log it again.
2. **Rule 9 doesn't protect bins that are logged late.** Blue's foreman checks Ana in as of 08:01, and
   out at 08:02. Red then logs its bins of 09:00 and 11:00, and checks out at 12:00. She gets 100 and
   Beto 48,000. The only sign is that the check-out doesn't list her. Should it list who was moved away?
3. **A rate set for the wrong day can't be removed, and later undoes a raise.** The manager sets 26,000
   from the 20th by mistake, and then from the 10th as intended. After a raise to 30,000 from the 15th,
   a bin on the 21st pays 26,000. Should a rate be removable?
4. **One foreman can keep a picker out of every other crew for a day.** Blue's logs 50 one-second stints
   for Ana. Red's check-in of Ana and Beto then gets 409 `too_many`, and Red's foreman can't remove them.
5. **Cash leaves a picker on the minimum with a growing debt.** Three cash payrolls with a minimum of
   12,001 each pay 12,010, and she owes 27. Once she leaves, every cash payroll has an empty envelope
   for her. This is the open question in NOTES.md.
6. **A day that's logged after it was closed doesn't count towards a slip's minimum.** It's an
   adjustment, so a late day at a minimum of 12,004 pays 12,000 in cash, with 4 held over. If she owes
   12,000, a late day at a minimum of 12,000 pays 0, though it would pay in full if logged on time.

You've accepted these, but the first two go further than was reported:
- **One crew can make a day too large, if there are enough pickers' accounts.** A foreman checked in
  3,000 and logged 2,000 bins, within both limits. That day's sheets got 507, and the next closing 500.
- **After enough seasons, an entry fails while it waits for a closing.** Each season of 600 pickers
  added 3 to 5 s here. With three, a closing took 13 s. With eight it took 32 s, and a foreman's bin got
  503 after 30 s. Fifteen days of one crew of 600 at both limits took 12 s.
- A night crew that isn't checked in again is paid only until midnight, and a latecomer gets its next
  bin whole.
- A picker in `stayed_later` is paid as logged (21,000 for 15,000) until someone corrects her stint.
- In a crew that's split between blocks, one picker got the odd peso of all ten of her bins.
