# Reviews

## 2027-01-07, at 9871a6b
One minor bug was found, in how waits are read. None was found in the plans.

### Bug: a wait is ignored if its answer has an unusual `Transfer-Encoding`
**Input.** Send Vega, with the controller's address as URL:

    keyhole send examples/vega.csv --lat 38.92 --lon -77.07 \
      --mount URL --batch-size 3 --requests 10 --per 1s

The controller answers the first request like this and closes the connection, and answers 200 to the rest:

    HTTP/1.1 429 Too Many Requests
    Retry-After: 5
    Transfer-Encoding: gzip, chunked

    (a gzipped body, in well-formed chunks)

**The right answer.** The next request comes no sooner than 5 seconds later, by rule 5 in NOTES.md. These headers are whole, small and valid HTTP/1.1, so none of its exceptions applies.

**What it did.** It said "the controller is busy, so waiting 1s", and called again after 1.0 s. With a status of 200, it sent the next batch after 0.1 s and said nothing. With 503 it stopped at once with exit code 4, where README.md says that the batch is sent again after the wait.

The same happens with `Transfer-Encoding: identity`, and with `Transfer-Encoding: chunked` given twice. A single `chunked` waits the 5 seconds. Few controllers would answer in these ways.

### For the owner to decide
Each of these was tried, and could hurt a user. All but the last are in README.md or NOTES.md.
1. **Should a fast track across a leap second be refused, or get a warning?** Take `2016-12-31T23:59:50Z,30,10` and `2017-01-01T00:00:10Z,30,31`, which is 21° in 21 real seconds. The plan spreads that over 20, so it's half a degree off at midnight. It reports 0.089793° and exits with 0.
2. **Should a second `send` to the same controller be stopped?** Two at once, each at 1 request a second, made 2 a second. The controller got every batch twice, and both exited with 0.
3. **Should a wait outlive a run that's killed?** After a 429 with `Retry-After: 30`, the run was killed and started again. It called 1.4 s into the wait, and sent the accepted first batch again.
4. **Should `send` carry on when its output is closed?** `send … | head -1` left the controller with 1 batch of 3. It exited with 141 and no message.
5. **Should a wait count if the headers after it are broken?** A 429 with `Retry-After: 3` was tried again after one `--per`, which was 1 s, when its headers broke off, gave an invalid length or came to 300 KB. So was one with 1,100 headers in 7 KB, though NOTES.md gives only a limit of about 256 KB.
6. **Is a 2xx enough from a controller that reads nothing?** One that answered 200 to each small batch without reading it got exit code 0. With a batch of 2.9 MB, that was noticed, and the code was 4.
7. **Should a first azimuth of 360 stay there in an eased plan?** This is the open question in NOTES.md. A star at 127.69, 60 from 01:00 to 14:00 UTC on 2027-07-15, with `--lat 60 --lon 0 --decimals 1`, starts at 360.0. Add `--max-az-rate 2` and it starts at 0.0, with no limit on the cables. The ticket says that it "stays at 360".
8. **Should a track whose last line has no line ending get a warning?** With its last four bytes cut off, examples/vega.csv ends in a declination of 38 instead of 38.81. It's planned with exit code 0, and ends 0.8° from Vega. It's still valid CSV.

### What was tried, and held
- **Plans.** About 70,000 drawn runs of the built program, with one to six places and with and without limits: stars and satellites through the zenith, targets that hover there, nearly opposite rows, and sites at the poles and the equator. Each plan's times, places, rates and travel were checked, and its moves were sampled against a separate model of the sky. None was past its reported error, and no star that README.md promises to follow was refused.
- **Easing.** 20,000 stars and slow satellites were each tried at rising rates, and none that a slower mount followed was refused for a faster one. That did happen to two of the 70,000, which were made-up tracks that hover or stop at the zenith.
- **`send` against `plan`.** For 600 drawn runs, a real HTTP server got the very digits that were printed.
- **Controllers.** Over 100 scripted answers: statuses, forms of `Retry-After`, interim answers, stalls, resets, odd headers, an early 429 for a large batch, and a restart during a run.
- **Input.** A byte-order mark, CR LF, extra columns, offsets, the same file twice, links, pipes, its own output, and the edges of the options. A century of one star gave 1.2 million waypoints in about a minute, on a busy machine.
