# Notes

## Open questions about the spec
- **Which position is "the last trusted" one after a change of filter?** We take the words
  literally: it's the telescope's latest accepted focus, or the one that an astronomer has set
  since, with no correction for filter or temperature. So a failed session in another filter returns
  to a position that was measured, but may be out of focus for that filter.
- **Who uses the service?** We assume one observatory. Its astronomers all see and manage every
  telescope, and each controller reaches only its own.
- **What's a valid measurement?** The spec gives no thresholds. README.md has ours, and they've
  only been tried on simulated telescopes.

## Rules that must always hold
1. My focuser is never sent past its travel limits, not even to take up slack.
2. Every position that's measured is approached from the same direction, so slack gears can't
   shift it.
3. A best focus is accepted only with valid measurements on both sides of it, and only once
   another exposure has confirmed it.
4. A session that fails sends my focuser back to the last trusted position, and nothing is learned
   from it.
5. Every session ends, and its evidence is kept as it was.
6. Only a telescope's own controller can run its sessions, one at a time, and a report that's sent
   twice counts once.
