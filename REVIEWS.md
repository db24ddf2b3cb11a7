# Reviews

The owner has since decided all twelve gaps below. Gaps 1, 3, 4, 6 and 7 were mended, and README.md's
limits say what's left of those, and which of the others still hold.

## 2027-01-09, at b7c59b1

**No bug found.** These were tried on the built server:
- Rejections: the ticket's first case, 16 at once, 150 races with a start and a correction, reused
  idempotency keys, after a kill, and after the learning was deleted during the session.
- An upgrade from the build before corrections, with ended sessions and a running one.
- A stranger and another telescope's key on the telescope routes, a removed astronomer, 150
  replacements of a key, paging after kills, and odd JSON and filter names.
- 1,008 clear sessions across the allowed tolerances and the advised steps. All ended within 8 steps
  of focus. Also focuses near each end of the travel, and stars that fade close to focus.
- Cloud, a gust, a change of seeing, a slip or a bad temperature at each exposure in turn, 2,600
  rough sessions, and 800 wild ones at the largest positions and rates. Nothing panicked.

Not tried: a full disk, or waiting out the 30-minute timeout.

### Gaps for the owner to decide

The program follows its tickets and NOTES.md in each of these, but a user could be hurt. Worst first.
Each uses the tickets' telescope and stars: `step` 100, trusted at 10000 in R at 12 °C, and no
entered rate or offsets unless it says so. Where the temperature changes, the true rate is 50.

1. **A slip during a sweep can get a badly blurred focus accepted.** The focus is at 10600 for five
   exposures, and then slips to 10000. The session ends `focused` at 10300, with stars 3.2 times
   their best size, where NOTES.md's worst case is 46% too large. The old and new readings make a
   clean V, and the confirmation is compared only with that. Of 594 sessions with a slip of 300 to
   600 steps, 24 accepted stars over 46% too large. Should a focus be doubted if its stars are far
   larger than at recent ones?
2. **The next session ends the chance to reject.** Sessions focus R at 10000 at 12 °C, wrongly at
   10200 at 10 °C, and rightly at 9900 at 10 °C. Rejecting the second gets 409, and the rate stays
   −100. A correction at 8.1 °C holds 10090 with an empty `refocus`, and the focus is at 9805. An
   unattended controller can run that third session before anyone looks, and a PATCH of `trusted`
   has the same effect. Should an earlier focus be removable from the learning?
3. **A wrong learned offset is used with no advice to refocus.** Sessions focus R at 10000 at 12 °C
   and V at 9800 at 6 °C. No rate is known yet, so the cooling is learned as part of the offset. A
   correction in R at 6 °C holds 10000 with an empty `refocus`, and the focus is at 9700. A slip
   between the two sessions does the same. Should such an offset, from one change, count as known?
4. **One bad temperature reading can outlast its session.** The entered rate is 50, and it's a steady
   12 °C, but the confirming exposure reports 13.9. That becomes the trusted temperature. A
   correction at 12 °C then holds 9905 with an empty `refocus`, so stars are 38% too large until the
   next session. README.md warns only of a correction's own reading.
5. **A PATCH of `setup` drops what it leaves out.** With an entered rate of 50 and an Ha offset, a
   PATCH of just `focuser` and `step` gets 200, and clears both. A correction in R at 10.1 °C then
   holds 10000 and not 9905, with an empty `refocus`. Should they be kept, as `approach` is?
6. **One exposure of hot pixels can fail a session under a clear sky.** The focus is at 10045, and
   only the eighth exposure, at 9600, has sizes of 1.0. That point is never repeated. The sweep goes
   on past it until there are no stars, and fails as `unusable_exposures`, whose explanation names
   other causes. It does return to the trusted position.

Also tried, and as documented: a rejection whose earlier position is out of reach gets 409 until the
travel is widened (NOTES.md's open question), and a key outlives the astronomer who made it.

## 2027-01-09, at 57010ec

**No bug found.** This review looked where the one above didn't, on the built server:
- The timeout in real time: across a kill, with the server down at the deadline, and after a new
  report and repeated ones. Each session ended when it should, and held the trusted position.
- Writes that fail in a session (by a limit on file size, not a real full disk), two servers on one
  data folder, and a linked one. The journals and other large files were also cut short,
  changed or removed. The server either refused to start or still had every session.
- Upgrades from 26d0191, d3302e6 and 1414994, with running sessions and repeated starts.
- Starts, corrections, rejections, rates, offsets and paging against a new model, written for this
  review: 22,880 random steps on 300 telescopes, two with full histories, through 45 kills.
- Accounts, passwords and logouts, another telescope's page token and idempotency key, and misspelled
  or repeated fields in a PATCH.
- Runs of one to seven cloudy exposures, cooling with a wrong rate or a coarse sensor, uneven slopes,
  capped sizes, and what a slip within a session does to the rate. Nothing panicked.

Not tried: a clock that jumps, or restoring a backup.

### More gaps for the owner to decide

These go on from the six above, with the same telescope and stars. Worst first. The owner has
accepted the cause of each of the first two, but they cost more than README.md and NOTES.md say.

7. **A wrong learned rate can fail every later session, and so never be unlearned.** Sessions focus R
   at 10000 at 12 °C and, after a slip, at 10500 at 10 °C, so the rate is −250. The night then cools
   by 0.05 °C an exposure under a clear sky. Each fit is corrected by that rate, and misses the focus
   by over 100 steps in the first session. Six of six sessions fail as `not_confirmed`, which blames
   the seeing or the focus, and the rate stays −250. With the learning deleted, or 50 entered, all
   six focus. Should a second sweep do without the rate, or the explanation name it?
8. **One lasting slip within a session can double an entered rate.** The entered rate is 50, and
   sessions focus R at 10000 at 12 °C and 9900 at 10 °C. In a third at 8 °C, cloud hides three
   exposures, and after the seventh the focus slips from 9800 to 9600. It accepts 9700. A fourth
   focuses at 9500 at 6 °C, and the rate becomes 100. A correction at 4.1 °C holds 9310 with an empty
   `refocus`, and the focus is at 9405, so stars are 38% too large. With no cloud, a slip to 9900
   after the eighth exposure makes the rate 25. This is rule 10's limit for one wrong focus, but
   NOTES.md says that such a slip does "a little", up to 14. Should an entered rate wait for five
   comparisons?
9. **A coarse sensor can get a blurred focus accepted, with no slip.** The true and entered rates are
   both −200, and the focus is at 9870 at 12 °C. It cools by 0.1 °C an exposure, and the sensor reads
   to 0.5 °C. The session ends `focused` at 10140, with stars twice their best size. At a rate of
   ±50, even a sensor that reads whole degrees left stars within 10%. Gap 1's question applies.
10. **A sweep can give up at a place that has never had stars, once the cloud has gone.** The focus is
    at 10650, and cloud hides only exposures 5 to 7. After a valid one at 10000, it asks for 9900
    three times, 10100 three times and 9900 twice more, and fails as `unusable_exposures`. One more
    try at 10100 would have had stars. With the focus at 9350, three cloudy exposures starting at any
    of the first 16 did no harm. Should it take turns between the two sides?
11. **Equal sizes lead a sweep downward, wherever the focus is.** The controller caps sizes at 15, and
    always finds stars. With the focus at 10600, the sweep goes from 10000 down to 4100 without
    trying 10100, and fails as `out_of_exposures`. It finds a focus at 9400, and finds either if the
    capped sizes have 2% of noise. Should a tie be explored on both sides?
12. **One gust can fail a session near a travel limit.** The focus and the trusted position are 19700,
    and only the first exposure is swollen by half. That point isn't repeated, and the session fails
    as `out_of_travel`. Without the gust it focuses. Should it be repeated before giving up?
