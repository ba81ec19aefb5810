# Notes

## Rules that must always hold
1. Between waypoints, my telescope never points more than a tenth of a degree from the target, measured on the sky. The worst error that I'm told to expect is never less than the real interpolation error, which leaves out the Earth's true turn. Both hold however the plan was rounded, or fitted to my mount.
2. Waypoint times are whole milliseconds that rise strictly, from my track's first point to its last.
3. No waypoint that's printed or sent has an angle with more decimal places than I asked for.
4. My mount is never asked to go past a limit that I gave, at a waypoint or between two.
5. A track is never refused if the plan that it gets with no limits, and the same `--decimals`, would keep mine as it is, unwound or flipped.
6. `send` sends just the waypoints that `plan` prints for the same options. The controller gets each of them once, in order, in batches no longer than its batch size.
7. The controller is never called faster than its limit allows, nor during a wait that it asked for, whether by this run or by one that I start after this one has finished. A wait that's known to be asked for is never treated as none, and one that can't be read counts as README.md says. Staying for a wait sends nothing, and never changes the exit code or delays the news of what was accepted.
8. I'm never told that a track was sent unless the controller accepted all of it.
9. I'm told of every batch that was accepted late, and no other is called late.

## Other rules that a user would notice
### The track and the options
- A leap second is read as the second after it, so a track that has rows at the same point in both is refused.
- Two consecutive rows that are over 179.999° apart are refused, since the way between them is unclear.
- A limit may have an exponent, or zeros after its sixth decimal place. A rate too large to hold, which is over 9 trillion degrees a second, exits with 2.

### The plan
- The plain plan's first azimuth is from 0 to 360, and each later one is within 180° of the one before. Every other plan gets the turns that start it nearest 180, even with no limit on the cables, so there a first azimuth of 360 becomes 0 if that fits.
- Each angle is rounded just once, and the summary's error and a refusal's value have six places whatever `--decimals` is. With fewer than six, a very short move is avoided at the end of a track or before an eased swing, since one rounded step in it would ask for a high rate.
- A swing is eased only where the target passes the zenith or the nadir. Easing takes no notice of the other limits, which are then judged on the eased plan. If the first try gives no plan, a second centers each swing by where the target is 45 seconds before and after, and avoids very short moves even with six places. If that also leaves a swing that can't be eased, the refusal is about the plan with none eased.
- A refusal judges the limits in this order: `--max-az-rate`, `--max-alt-rate`, `--min-alt`, `--max-alt`, `--min-az`, `--max-az`. It gives the most that the plan asks of that option, and the first time that it does. For a rate, that's the start of the fastest move, and the value is rounded up. For an azimuth past ±720°, it adds that the option would have to be left out.
- Waypoints below the horizon are sent, with a warning, unless `--min-alt` rules them out.

### Sending
- Every run starts from the first batch, as soon as the limit allows, whatever the track's dates.
- Requests are evenly spaced, with no bursts. Each comes at least `--per` divided by `--requests` after the last answer, or after the start.
- The controller's waits are honored however long or many they are, with any status. Of the values in an answer's `Retry-After` headers, the longest wait holds, and a 429 that names none waits for one `--per`. A wait until a date is the time from the answer's earliest `Date` to that date, counted from the answer's arrival, and without a readable `Date` this machine's clock decides. In either header, a value that's empty or can't be read is passed over, and a date's own comma doesn't split a list.
- A 503 with no wait that can be read stops the run, with exit code 3 if a `Retry-After` is seen in it, and otherwise 4.
- A failure to connect is tried again after 1, 2, 4 and 8 seconds, unless it can't pass by itself, as with a bad certificate. That count starts again once the controller has answered. A request times out after 10 seconds, and redirects aren't followed.
