# Notes

## Open questions
- **Is a batch accepted when its 2xx begins, or when that answer ends?** It's taken to be when the answer ends, or the request times out, since the HTTP client doesn't tell when the final status came. So a controller that answers in time but holds back its body can have a batch called late that it took up to 10 seconds earlier. No late batch is missed.
- **Should a track of under 2 seconds be followed if its position jumps?** It may be refused, and README.md says so. Half a degree from the zenith, a hundredth turns the azimuth by over a degree, and the first and last waypoints have to be on the track.

## Rules that must always hold
1. Between waypoints, my telescope never points more than a tenth of a degree from the target, measured on the sky, however the plan was rounded, or fitted to my mount.
2. The worst error that I'm told to expect is never less than the real interpolation error, however the plan was rounded or fitted. It leaves out the Earth's true turn.
3. Waypoint times are whole milliseconds that rise strictly, from my track's first point to its last.
4. The controller gets every waypoint once, in order, in batches no longer than its batch size.
5. The controller is never called faster than its limit allows, nor during a wait that it asked for, whether by this run or by one that I start after this one has finished. That's as far as the wait can be read: one that can't counts as 10 seconds, even if more was meant, and an answer with no readable header names no wait unless it's a 429 or a 503. A wait that's known to be asked for is never treated as none.
6. I'm never told that a track was sent unless the controller accepted all of it.
7. Staying for a wait sends nothing, and never changes the exit code or delays the news of what was accepted.
8. My mount is never asked to go past a limit that I gave, at a waypoint or between two.
9. A track is never refused if the plan that it gets with no limits, and the same `--decimals`, would keep mine as it is, unwound or flipped.
10. No waypoint that's printed or sent has an angle with more decimal places than I asked for.
11. `send` sends just the waypoints that `plan` prints for the same options.
12. I'm told of every batch that was accepted late, and no other is called late.

## Other rules that a user would notice
- Every move is held to 0.09°, and a track is refused if even a move of one millisecond is over that. The rest is room for using mean sidereal time and taking UTC for UT1, which can add 0.009° that the reported error leaves out.
- Precession, parallax and refraction aren't applied.
- Each angle is rounded once, to `--decimals` places, before its moves and the limits are judged. So fewer places can change the waypoints' number and times, and can refuse a track that six would follow. The summary's error and a refusal's value still have six places.
- With fewer than six places, a very short move is avoided at the end of a track or before an eased swing, since one rounded step in it would ask for a high rate. A track that is itself that short can still be refused for a rate.
- The first azimuth is from 0 to 360 unless the limits need it elsewhere, and each later one is within 180° of the one before.
- Waypoints below the horizon are sent, with a warning, unless `--min-alt` rules them out.
- A plan that keeps the limits as it is stays as it is, even if its first azimuth is 360. Any other gets the turns that put its first azimuth nearest 180, and the lower on a tie.
- Only the azimuth's rate is eased, and only where the target passes the zenith or the nadir. Easing takes no notice of the other limits, which are then judged on the eased plan.
- If that easing gives no plan, it's tried once more, allowing for a jump in the listed position. Each swing is then centered by where the target is 45 seconds before and after, and very short moves are avoided even with six places.
- A refusal judges the upright plan before any unwinding, in this order: `--max-az-rate`, `--max-alt-rate`, `--min-alt`, `--max-alt`, `--min-az`, `--max-az`. It gives the most that the plan asks of that option, and the first time that it does. For a rate, that's the start of the fastest move, and the value is rounded up.
- If the azimuth goes past ±720° before any unwinding, a refusal gives it all the same, and adds that the option would have to be left out.
- If any swing can't be eased, the refusal is about the plan with none eased. A track that's too fast for any mount names no option.
- A limit may have an exponent, or zeros after its sixth decimal place. A rate too large to hold, which is over 9 trillion degrees a second, exits with 2.
- A track is sent whatever its dates, even if they're past, and as soon as the limit allows.
- A leap second is read as the second after it, so a track that has rows at the same point in both is refused.
- Two consecutive rows that are over 179.999° apart are refused, since the way between them is unclear.
- Requests are evenly spaced, with no bursts. Each comes at least `--per` divided by `--requests` after the last answer, or after the start, so one run straight after another keeps to the limit too.
- The controller's waits are honored however long or many they are, even with a 2xx. A 429 that names none waits for one `--per`. If an answer repeats `Retry-After`, or lists several values in one, the longest wait holds.
- A wait until a date is the time from the answer's `Date` to that date, counted from the answer's arrival. Of several, the earliest `Date` counts. Without a readable one, this machine's clock decides.
- A value in `Retry-After` or `Date` that can't be read is passed over, and the others still count. A date's own comma doesn't split a list. An empty `Retry-After` can't be read, and a 429 or 503 that has no headers counts as one whose headers can't be read.
- A 503 with no wait that can be read stops the run, with exit code 3 if a `Retry-After` is seen in it, and otherwise 4.
- A failure to connect is tried again after 1, 2, 4 and 8 seconds, unless it can't pass by itself, as with a bad certificate. That count starts again once the controller has answered. A request times out after 10 seconds, and redirects aren't followed.
- A new run starts again from the first batch.
