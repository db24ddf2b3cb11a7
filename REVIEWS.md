# Reviews

## 2027-01-09, at b7c59b1

**No bug found.** These were tried on the built server:
- Rejections: the ticket's first case, 16 at once, 150 races with a start and a correction, reused
  idempotency keys, after a kill, and after the learning was deleted during the session.
- An upgrade from the build before corrections, with ended sessions and a running one.
- A stranger and another telescope's key on the telescope routes, a removed astronomer, 150
  replacements of a key, paging after kills, and odd JSON and filter names.
- 1,008 clear sessions across the allowed tolerances and the advised steps. All ended within 8 steps
  of focus. Also focuses near each end of the travel, and stars that fade close to focus.
- Cloud, a gust, a change of seeing, a slip or a bad temperature at each exposure in turn, 2,600
  rough sessions, and 800 wild ones at the largest positions and rates. Nothing panicked.

Not tried: a full disk, or waiting out the 30-minute timeout.

### Gaps for the owner to decide

The program follows its tickets and NOTES.md in each of these, but a user could be hurt. Worst first.
Each uses the tickets' telescope and stars: `step` 100, trusted at 10000 in R at 12 °C, and no
entered rate or offsets unless it says so. Where the temperature changes, the true rate is 50.

1. **A slip during a sweep can get a badly blurred focus accepted.** The focus is at 10600 for five
   exposures, and then slips to 10000. The session ends `focused` at 10300, with stars 3.2 times
   their best size, where NOTES.md's worst case is 46% too large. The old and new readings make a
   clean V, and the confirmation is compared only with that. Of 594 sessions with a slip of 300 to
   600 steps, 24 accepted stars over 46% too large. Should a focus be doubted if its stars are far
   larger than at recent ones?
2. **The next session ends the chance to reject.** Sessions focus R at 10000 at 12 °C, wrongly at
   10200 at 10 °C, and rightly at 9900 at 10 °C. Rejecting the second gets 409, and the rate stays
   −100. A correction at 8.1 °C holds 10090 with an empty `refocus`, and the focus is at 9805. An
   unattended controller can run that third session before anyone looks, and a PATCH of `trusted`
   has the same effect. Should an earlier focus be removable from the learning?
3. **A wrong learned offset is used with no advice to refocus.** Sessions focus R at 10000 at 12 °C
   and V at 9800 at 6 °C. No rate is known yet, so the cooling is learned as part of the offset. A
   correction in R at 6 °C holds 10000 with an empty `refocus`, and the focus is at 9700. A slip
   between the two sessions does the same. Should such an offset, from one change, count as known?
4. **One bad temperature reading can outlast its session.** The entered rate is 50, and it's a steady
   12 °C, but the confirming exposure reports 13.9. That becomes the trusted temperature. A
   correction at 12 °C then holds 9905 with an empty `refocus`, so stars are 38% too large until the
   next session. README.md warns only of a correction's own reading.
5. **A PATCH of `setup` drops what it leaves out.** With an entered rate of 50 and an Ha offset, a
   PATCH of just `focuser` and `step` gets 200, and clears both. A correction in R at 10.1 °C then
   holds 10000 and not 9905, with an empty `refocus`. Should they be kept, as `approach` is?
6. **One exposure of hot pixels can fail a session under a clear sky.** The focus is at 10045, and
   only the eighth exposure, at 9600, has sizes of 1.0. That point is never repeated. The sweep goes
   on past it until there are no stars, and fails as `unusable_exposures`, whose explanation names
   other causes. It does return to the trusted position.

Also tried, and as documented: a rejection whose earlier position is out of reach gets 409 until the
travel is widened (NOTES.md's open question), and a key outlives the astronomer who made it.
