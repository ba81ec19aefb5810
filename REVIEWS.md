# Reviews

## 2027-01-07, at 9871a6b
One minor bug was found, in how waits are read. None was found in the plans.

### Bug: a wait is ignored if its answer has an unusual `Transfer-Encoding`
**Input.** Send Vega, with the controller's address as URL:

    keyhole send examples/vega.csv --lat 38.92 --lon -77.07 \
      --mount URL --batch-size 3 --requests 10 --per 1s

The controller answers the first request like this and closes the connection, and answers 200 to the rest:

    HTTP/1.1 429 Too Many Requests
    Retry-After: 5
    Transfer-Encoding: gzip, chunked

    (a gzipped body, in well-formed chunks)

**The right answer.** The next request comes no sooner than 5 seconds later, by rule 5 in NOTES.md. These headers are whole, small and valid HTTP/1.1, so none of its exceptions applies.

**What it did.** It said "the controller is busy, so waiting 1s", and called again after 1.0 s. With a status of 200, it sent the next batch after 0.1 s and said nothing. With 503 it stopped at once with exit code 4, where README.md says that the batch is sent again after the wait.

The same happens with `Transfer-Encoding: identity`, and with `Transfer-Encoding: chunked` given twice. A single `chunked` waits the 5 seconds. Few controllers would answer in these ways.

### For the owner to decide
Each of these was tried, and could hurt a user. All but the last are in README.md or NOTES.md.
1. **Should a fast track across a leap second be refused, or get a warning?** Take `2016-12-31T23:59:50Z,30,10` and `2017-01-01T00:00:10Z,30,31`, which is 21° in 21 real seconds. The plan spreads that over 20, so it's half a degree off at midnight. It reports 0.089793° and exits with 0.
2. **Should a second `send` to the same controller be stopped?** Two at once, each at 1 request a second, made 2 a second. The controller got every batch twice, and both exited with 0.
3. **Should a wait outlive a run that's killed?** After a 429 with `Retry-After: 30`, the run was killed and started again. It called 1.4 s into the wait, and sent the accepted first batch again.
4. **Should `send` carry on when its output is closed?** `send … | head -1` left the controller with 1 batch of 3. It exited with 141 and no message.
5. **Should a wait count if the headers after it are broken?** A 429 with `Retry-After: 3` was tried again after one `--per`, which was 1 s, when its headers broke off, gave an invalid length or came to 300 KB. So was one with 1,100 headers in 7 KB, though NOTES.md gives only a limit of about 256 KB.
6. **Is a 2xx enough from a controller that reads nothing?** One that answered 200 to each small batch without reading it got exit code 0. With a batch of 2.9 MB, that was noticed, and the code was 4.
7. **Should a first azimuth of 360 stay there in an eased plan?** This is the open question in NOTES.md. A star at 127.69, 60 from 01:00 to 14:00 UTC on 2027-07-15, with `--lat 60 --lon 0 --decimals 1`, starts at 360.0. Add `--max-az-rate 2` and it starts at 0.0, with no limit on the cables. The ticket says that it "stays at 360".
8. **Should a track whose last line has no line ending get a warning?** With its last four bytes cut off, examples/vega.csv ends in a declination of 38 instead of 38.81. It's planned with exit code 0, and ends 0.8° from Vega. It's still valid CSV.

### What was tried, and held
- **Plans.** About 70,000 drawn runs of the built program, with one to six places and with and without limits: stars and satellites through the zenith, targets that hover there, nearly opposite rows, and sites at the poles and the equator. Each plan's times, places, rates and travel were checked, and its moves were sampled against a separate model of the sky. None was past its reported error, and no star that README.md promises to follow was refused.
- **Easing.** 20,000 stars and slow satellites were each tried at rising rates, and none that a slower mount followed was refused for a faster one. That did happen to two of the 70,000, which were made-up tracks that hover or stop at the zenith.
- **`send` against `plan`.** For 600 drawn runs, a real HTTP server got the very digits that were printed.
- **Controllers.** Over 100 scripted answers: statuses, forms of `Retry-After`, interim answers, stalls, resets, odd headers, an early 429 for a large batch, and a restart during a run.
- **Input.** A byte-order mark, CR LF, extra columns, offsets, the same file twice, links, pipes, its own output, and the edges of the options. A century of one star gave 1.2 million waypoints in about a minute, on a busy machine.

## 2027-01-07, a second review, at fc23af3
This one looked where the first didn't. It found one minor bug: a rare refusal of a star that README.md promises to follow. It found no wrong plan, and no waypoint that was lost or repeated. The first review's bug and questions are still open.

### Bug: a star is refused if its last digit changes as it passes the zenith
**Input.** A star that's listed every second in hundredths of a degree, and whose right ascension rounds the other way partway through. These four rows get the same answer as all 661:

    time,ra_deg,dec_deg
    2027-08-09T00:24:00Z,55.84,11.42
    2027-08-09T00:29:28Z,55.84,11.42
    2027-08-09T00:29:29Z,55.85,11.42
    2027-08-09T00:35:00Z,55.85,11.42

    keyhole plan star.csv --lat 11.42 --lon 91.22 --max-az-rate 2 --max-alt-rate 2

**The right answer.** A plan, and exit code 0. README.md says that at these rates "any star above the horizon is followed, if its track starts and ends at least half a degree from the zenith", and this one's ends are 1.3° and 1.4° from it. A plan exists, too. By a separate model of the sky, this one keeps both rates and stays within 0.071° of that track:

    2027-08-09T00:24:00.000Z,89.867430,88.687480
    2027-08-09T00:28:35.499Z,89.981390,89.815746
    2027-08-09T00:29:20.490Z,0.000000,90.000000
    2027-08-09T00:30:05.481Z,-89.981390,89.815746
    2027-08-09T00:35:00.000Z,-89.860552,88.619388

**What it did.** It exited with 1, and so it did with `--decimals 2`:

    keyhole: the track doesn't fit the mount: at 2027-08-09T00:29:19.488Z it needs --max-az-rate 5.207949

The star is followed with 55.84 in every row, with 55.85 in every row, or with `--max-az-rate 2.05`.

**It's rare.** With the change put within 45 seconds of the zenith, 24 of 3,931 such stars were refused, and 5 of 4,081 that had thousandths and ten rows a second. None was with hundredths and rows 5 seconds or more apart. An arcsecond of noise in ten rows a second can also cause it. Giving the star as two rows avoids it.

### For the owner to decide
Each of these was tried, and could hurt a user. They're numbered on from the first review's.

9. **Should `send` warn when a waypoint goes out after its time?** A 30-second satellite pass that began in 3 seconds was sent with `--batch-size 1 --requests 1 --per 3s`. Seven of its 12 waypoints arrived late, by 2 to 9 seconds. It reported an error of 0.089994° and exited with 0. Vega with last year's date was sent with no warning too. NOTES.md allows both.
10. **Should README.md say who corrects for refraction?** Only NOTES.md says that it isn't applied. Vega from 11:00 to 12:00 UTC on 2027-07-15, from Washington, ends at an altitude of 7°, with a reported error of 0.089456°. By the usual formula, the air alone lifts a star more than 0.1° when it's below about 9°.
11. **Should a target below the horizon be sent without asking?** Vega from 15:00 to 16:00 that day sent the mount to -12°. The warning is printed just before the batches go, so there's no time to act on it, and the exit code is 0.
12. **Should a limit that's given twice be refused?** The last one wins, with no warning. examples/vega.csv is refused with `--max-alt 80`, but planned up to 89.9° with `--max-alt 80 --max-alt 90`. A script that holds the mount's limits can be overridden by mistake. Neither README.md nor NOTES.md says so.
13. **Should a wait that can't be read get a warning?** A `Retry-After` date 6 seconds ahead that ended in `+0000` instead of `GMT` was passed over, as NOTES.md allows. The next call came after 1 s (429) or 0.1 s (200), and nothing said that a wait was dropped. After a 429, a date in `UTC` and `3s` were dropped too.
14. **Should there be a longest wait?** A 200 whose `Retry-After` gave a Unix time by mistake got "staying for 1000000000s", which is 31 years, so a script would never reach its next target.
15. **Should the pause before the first request be announced?** With `--requests 1 --per 1h`, even a track of one batch is held for an hour, as NOTES.md has it. Nothing says why, and I stopped the run after 8 seconds with nothing sent.
16. **Should a 200 count before its body ends?** A controller that answered at once, but gave no length and left the connection open, got a batch every 10 seconds where its limit allowed ten a second. All were accepted, and nothing was said. That controller is at fault, and one that gives a length isn't slowed.

### What was tried, and held
- **"Every answer is as before."** On 6,000 drawn tracks with drawn limits, the program from before `--decimals` (5330624), this one, and its release build with `--decimals 6` gave the same output and exit code.
- **A refusal's advice.** Taking it led to a plan for each of those tracks, with drawn places, and no option was named twice.
- **Many nights.** About 2,000 stars, some drifting slowly, were each followed past the zenith for 30 nights at 2° a second or more.
- **HTTPS.** TLS 1.2 and 1.3, an untrusted certificate, a wrong name, a demand for the client's certificate, resets, waits, and one batch of 36,491 waypoints. Each got the right exit code.
- **Addresses.** About 30 forms of `--mount`, with paths, queries and IPv6. Proxy settings in the environment are ignored.
- **The process.** Interrupts, a run suspended during a request or between two, a full or closed output, another time zone, and control characters in a controller's answer. A run of 36,491 requests sent every angle that `plan` printed, in order.
- **Input.** Years 0 and 9999, dates that don't exist, odd numbers and quotes, repeated columns, UTF-16, and about 30 forms of `--requests` and `--per`.
