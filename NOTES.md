# Notes

## Open questions about the spec
None.

## Rules that must always hold
### Moving the focuser
1. My focuser is never sent past its travel limits, not even to take up slack, and it reaches every
   position from the same direction, so slack gears can't shift it. That goes for a session, its
   search for stars and a correction alike.
2. My focuser's approach changes only when I name the new one and give a trusted position with it.
3. Errors never pile up. After any number of corrections, the held position is less than a fifth of
   `step` from the latest estimate, unless that reply said `temperature_jump`.

### Sessions
4. A best focus is accepted only with valid measurements on both sides of it, and only once another
   exposure has confirmed it.
5. Every session ends, and its evidence is kept as it was.
6. Under a clear, steady sky, once a session has seen stars, hot pixels in place of one exposure's
   stars don't fail it, if it has exposures and travel to spare.

### Trust and learning
7. Neither a failed session nor a correction is taken for a focus, so neither changes what's trusted
   or learned. A session that fails sends my focuser back to the last trusted position, never a
   corrected one.
8. One wrong reading can't put the trusted temperature outside the range of its session's other
   readings.
9. If I have entered a rate, no one lasting slip of the focus between sessions can spoil the rate
   that is used.
10. While no rate is known, a change of 2 °C or more is never learned as a filter's offset. A chain
    of filters stops once its changes add up to that.
11. A rejection takes at most one focus out of the learning, and only that session's, however often
    it's sent.

### Who may act
12. Only a telescope's own controller can run its sessions, one at a time, and a report that's sent
    twice counts once.
13. The trusted position and what's learned change only by an accepted focus or by an astronomer.
    Only an astronomer rejects a focus or changes the travel limits.
14. A controller can't find out anything about another telescope.

## Other rules
### Telescopes and keys
- There's one observatory. Its astronomers all see and manage every telescope.
- A telescope's name has up to 64 lower-case letters, digits and hyphens. It can't be renamed or
  removed, and its sessions are kept for good.
- The positions that are in reach have to span at least eight of `step`.
- A filter is any name of up to 32 bytes, and case matters. One with no known offset starts, or is
  corrected to, where the trusted filter would.
- A PATCH that reverses the approach without `trusted` gets `trusted_needed`, even if the old
  position would also be out of reach. The `trusted` that's sent may be the same as the old one.
- New limits don't wait for the controller. Moves that it was sent before a change may be past them,
  so stop the controller before narrowing the travel.
- If two astronomers replace a controller's key at once, one of them may get 409.

### Sessions
- The last trusted position has no correction for filter or temperature. So a failed session in
  another filter returns to a position that was measured, but may be out of focus for that filter.
- Sizes are rounded to thousandths, and temperatures (−100 to 100 °C) to hundredths. Only each
  exposure's count, median and spread are kept, and a report that matches a recorded one in those,
  its position and its temperature counts as sent again.
- A focuser that reads even one step from where it was sent can never be focused.
- For a day, a start that's sent again with its `Idempotency-Key` gets 201 and the session that it
  began, even if that has ended or the controller's key has been replaced. After that it starts a
  new one.
- Sending a start or a report again doesn't put off the session's timeout.
- The pause after flawed exposures is 15 seconds for each one in a row. The controller is trusted to
  wait.
- The search for stars skips no place, even one that it has tried. No flawed exposure from before
  the first valid one shortens a slope, whatever its flaw, but each counts toward `max_exposures`.
- If a point that's off its line holds up when it's repeated, the rest of its slope is repeated too.
  So is the rest of a slope of three points, if one point's readings disagree and the drift between
  them is less than half of `step`.
- The positions in a session's `fit` are corrected to the temperature at which it was made, so they
  can differ from the exposures' own.
- The `plan` in a session's evidence has `comparisons` if its rate was learned. They're counted as
  the session starts.

### Learning
- Learning uses the last 500 accepted focuses.
- No two comparisons overlap in time. So once there are three good ones, no one slip or wrong focus
  can outvote them.
- `is_rate_learned` is false whenever the setup's `steps_per_degree` is the one in use. That goes by
  the setup and the comparisons as they are now, so entering a rate sets aside one that was learned
  from fewer than three.
- Where no entered offset applies, one direct change between two filters outweighs any number by way
  of a third.
- An entered offset gives way to three direct changes among the last 500 focuses, even ones from
  before it was entered, and comes back if there are fewer again. One wrong focus can be in two of
  the three.
- Setting the trusted position by hand keeps what has been learned, but no focus from before is
  compared with one from after.

### Corrections
- Any PATCH that gets 200 ends a correction, even one that changes nothing. A request that's refused
  doesn't, and nor does a start, a report or a cancel that's sent again. The `next` of such a repeat
  holds the corrected position, even if its session failed.
- A correction ignores an `Idempotency-Key`, and is worked out afresh each time. If another change
  comes between saving it and answering, its `next` is what's held after that one, or it gets 409 if
  a session is running by then.
- Every reason to refocus is given even when the focuser stays put, so `out_of_reach` can come with
  `temperature_jump`. A trusted focus that was saved before its age was kept counts as old.

### Rejections
- If a rejected focus had pushed the oldest of 500 out of the learning, that one comes back, as if
  the session had failed. It doesn't if the learning has been deleted since.
- A rejection that's refused because the earlier position is out of reach can be sent again once the
  travel is wide enough.
- Like a PATCH, a rejection that's sent again with its `Idempotency-Key` gets its first reply for a
  day, and changes nothing more.
