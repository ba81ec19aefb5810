# Notes

## Open questions
- **Should a 503 whose `Retry-After` can't be read exit with 4?** It stops the run at once, as one with no header does. But it exits with 3, since the header itself is taken to mean that the batch wasn't accepted, while a 503 with no header exits with 4.

## Rules that must always hold
1. Between waypoints, my telescope never points more than a tenth of a degree from the target, measured on the sky.
2. The worst error that I'm told to expect is never less than the real interpolation error. It leaves out the Earth's true turn.
3. Waypoint times are whole milliseconds that rise strictly, from my track's first point to its last.
4. The controller gets every waypoint once, in order, in batches no longer than its batch size.
5. The controller is never called faster than its limit allows, nor during a wait that it asked for, whether by this run or by one that I start after this one has finished.
6. I'm never told that a track was sent unless the controller accepted all of it.
7. Staying for a wait sends nothing, and never changes the exit code or delays the news of what was accepted.

## Other rules that a user would notice
- Every move is held to 0.09°, and a track is refused if even a move of one millisecond is over that. The rest is room for using mean sidereal time and taking UTC for UT1, which can add 0.009° that the reported error leaves out.
- Precession, parallax and refraction aren't applied.
- Angles have six decimal places. The first azimuth is from 0 to 360, and each later one is within 180° of the one before.
- Waypoints below the horizon are sent, with a warning. The mount's slew rate and cable wrap aren't known, so the controller has to enforce those.
- A track is sent whatever its dates, even if they're past, and as soon as the limit allows.
- A leap second is read as the second after it, so a track that has rows at the same point in both is refused.
- Two consecutive rows that are over 179.999° apart are refused, since the way between them is unclear.
- Requests are evenly spaced, with no bursts. Each comes at least `--per` divided by `--requests` after the last answer, or after the start, so one run straight after another keeps to the limit too.
- The controller's waits are honored however long or many they are, even with a 2xx. A 429 that names none waits for one `--per`. If an answer repeats `Retry-After`, or lists several values in one, the longest wait holds.
- A wait until a date is the time from the answer's `Date` to that date, counted from the answer's arrival. Of several, the earliest `Date` counts. Without a readable one, this machine's clock decides.
- A value in `Retry-After` or `Date` that can't be read is passed over, and the others still count. A date's own comma doesn't split a list. An answer whose headers break off, give an invalid length or are too large for the HTTP client (about 256 KB) names no wait. A 503 that names none stops the run.
- A failure to connect is tried again after 1, 2, 4 and 8 seconds, unless it can't pass by itself, as with a bad certificate. That count starts again once the controller has answered. A request times out after 10 seconds, and redirects aren't followed.
- A new run starts again from the first batch.
