# Reviews

## 2027-01-06, at 1c5039e

One bug was found. Below, T and D(s, n) are as in TICKET.md: T announces template 256 as a 4-byte `microstrain`, and D(s, n) is a message numbered s with n records for it. A and B are two ports on 127.0.0.1. Everything was seen in the built program, with the demo's fields file.

### Bug: a copy that waits behind another message's slow write is written twice
- **Input.** Use the default options, and pipe the output to a reader that takes nothing for 11 seconds. Without a pause, A sends T and D(0, 10). Then 127.0.0.2 sends T and D(0, 10000), which fills the pipe. Then A sends the same bytes of D(0, 10) again, and D(10, 10).
- **Right answer.** A has 20 readings, one duplicate and no `reset`. The copy arrived just after its original, and NOTES.md says that "a copy that waited behind a slow write is still a copy". Its line on timing a datagram from when it's read lists what a stall can do, and a repeated reading isn't among them.
- **What it did.** A has 30 readings, with records 0 to 9 written twice, so their stress cycles would be counted twice. `duplicate` is 0, and there's a false `reset`, with `expected` 10 and `sequence` 0. Nothing in the log shows the stall. A copy is only caught if the slow write was its own original's.

### For the owner to decide
These follow the rules as they're written, but could hurt a user.

With `--merge-ports`:
1. **Data that's dropped after a reboot doesn't show as missing,** though open question 1 in NOTES.md says that it does. A sends T and D(5000, 10). B sends D(0, 10), D(10, 10), T and D(20, 10). Twenty records are dropped, and `missing` is 0. The only signs are a `reset` with `sequence` 20, and `no_template`.
2. **The switch can lose readings that are kept without it** (open question 2). A sends one message that holds both T and D(0, 10). B sends the same bytes, and then D(10, 10) and D(20, 10). Those last 20 records are dropped as `no_template`, and `missing` is still 0 at shutdown. Without the switch, they're written.
3. **One late datagram from before a reboot gives a large false gap.** A sends T and D(50000, 10). B sends T and D(0, 10). A's D(50010, 10) arrives next, and then B's D(10, 10). Nothing was lost, but there's a `gap` of 49,990.
4. **A reboot can give a false gap of up to 100,000,000, and no `reset`.** A sends T and D(4200000000, 10), and B sends T and D(0, 1). The `gap` is 94,967,286.
5. **An old port keeps a layout that the logger has since replaced.** A sends T. B announces 256 as a 2-byte `temperature_c`. A then sends 21.5 and 21.6 degrees, which become one reading of 140,904.56 microstrain, with no warning.
6. **A logger that changes ports often can fill its room for templates.** With 20 templates of 10 fields, sent from each new port, all data from the 1,010th port on was dropped, with `over_quota`. At the default lifetime, that takes a new port about every 1.8 seconds.

With or without it:

7. **A stalled reader also causes false gaps.** With the bug's setup, A sends T, D(0, 10) and D(20, 10) before the large message, and D(10, 10) and D(30, 10) just after it. All 40 records are written, but there's a `reset`, and two gaps that add up to 20.
8. **A gap can name the wrong records.** A message numbered 0 has five records for an unknown template, and then two for 256. D(7, 1) follows. Records 0 to 4 were dropped, but the `gap` says 2 to 6.
9. **After a failed write, the totals leave out lines that are in the output.** A shutdown while the reader was stalled left 5,176 whole lines in the pipe, and `readings` was 2. The exit code was 1.
10. **Closing the terminal loses the open holes.** SIGHUP ends the collector at once, with no last `gap`, `stream` or `counts`.

### What was tried, and was right
- 60,000 random messages with the switch, and 60,000 without, against a model written from the tickets. They had holes, late messages, copies, restarts and wrapping numbers, from four ports on two addresses. Every `gap`, `reset` and `stream` line matched.
- 100,000 values of all 20 types, at right and wrong sizes, against exact arithmetic. 100,000 messages with random damage caused no crash, and no reading that wasn't valid JSON.
- About 50 odd fields files, such as a spreadsheet's, and 20 odd options.
- IPv4 and IPv6 senders to `[::]`, two receiving addresses, and a second collector on the same port.
- Expiry, gaps, silence and the minute's totals, over two minutes on the real clock.
- A full room of templates, and one of streams and datagrams, whose 380,000 gaps were all logged at shutdown. Filling 50,000 holes in one stream took about 2 seconds.
- A full disk, a closed output, and readings and the log in one slow pipe.

Not tried: a real logger, link-local addresses, and forgetting a stream after 24 hours.

## 2027-01-06, a second review, at d3d5e10

One new bug was found. The code hasn't changed since the review above, so its bug is still open, and its cases aren't repeated here. T, D(s, n) and A are as above. Everything was seen in the built program with the demo's fields file, except that case 1 ran the real main on the tests' simulated clock.

### Bug: with the log on a slow terminal, the collector's own lines make it lose readings
- **Input.** Run README.md's command, which sends readings to a file and leaves standard error on the terminal. The terminal takes a steady 100 KB a second, as over a slow SSH link. A sends T in each of 1,000 domains. For 170 seconds it then sends D(s, 1) to each domain in turn, in order, at 5,000 datagrams a second in all. That's the load that the ticket on missing records names.
- **Right answer.** All 850,000 readings, and no `gap`. Rule 8 in NOTES.md says that nothing about numbers, silence or room delays or drops a reading, and README.md says that the log pauses "so that datagrams are still read". Both say that a slow log costs log lines, and neither says that it can cost readings. With a pipe for the log, read just as slowly, nothing was lost.
- **What it did.** It wrote 782,409 readings, and `lost` was 67,591. A second run lost 69,130. Nothing was lost until the first minute's `stream` lines. Over the rest of the run it logged 15,000 gaps, though the logger had skipped nothing. On a 115,200-baud console, it lost 42% of the datagrams at that load, and 35% at 1,000 a second. At 1 MB a second, it lost none.
- Waiting for a terminal is the server library's way, which a review wouldn't count by itself. This counts because the collector's routine lines are enough to cause it, and what's lost is readings.

### For the owner to decide
These follow the rules as they're written, or lie outside them, but could hurt a user.

1. **An outage of over 24 hours leaves no gap, and never gets its `resumed`.** A sends T with D(0, 1), and later T with D(90000, 1). After 23 hours, that gives `resumed` and a `gap` of 89,999. After 25 hours it gives neither, and `missing` is 0. So a link that's down for a weekend leaves a record that looks complete, and a `silent` that's never cleared.
2. **A repeated template message brings back a layout that was replaced.** A sends T and D(0, 1), and then announces 256 as a 2-byte `temperature_c`. The network delivers T's bytes again, well within the window. A's 21.5 and 21.6 degrees then become 140,904.56 microstrain, and `duplicate` is 0. README.md's warning only names a replacement that's lost or that overtakes data.
3. **Padding can become a strain of 0, with no problem counted.** A announces a 2-byte `microstrain`, and pads each set of one record to 4 bytes, which the RFC forbids for so short a record. 120.00, 120.01 and 120.02 are each followed by a reading of 0, so a steady load looks like three full stress cycles. The only sign is a false `reset` at each message after the first.
4. **Two messages that swap places at a start give a false gap.** A sends T and D(5000, 10), reboots, and sends T. Then D(10, 10), D(0, 10) and D(20, 10) arrive without a pause. All are written, but there are two resets, and a `gap` for 10 to 19. A stream's first two messages do the same, with one `reset`, if each carries its template.
5. **Gap lines can be lost with the log far less than 1 MB behind,** which is the only loss that rule 7 allows. With the log on a terminal, a 4-second Ctrl-S lost all 20 of them, and a later line said so. With the log on a full disk or a closed pipe, nothing says so, and the exit code is 0. This is the server library's way of logging.
6. **Dead streams keep a live logger from being followed for a day.** Without `--merge-ports`, an address sends one message from each of 5,000 ports, as a logger that opens a new socket every 17 seconds would within a day. Those streams all fall silent. A new logger at that address then sends T, D(0, 10) twice and D(20, 10). It has 30 readings, and no `gap`, `silent` or `stream` line. `untracked` is 4.
7. **At `--reorder-window 1m`, one address outgrows its room at the ticket's load.** Over 70 seconds, 201,253 of 349,999 data messages were untracked. One lost record was then logged as a `gap` of 191, of which 190 had been written.
8. **Two collectors can't safely share an output.** Into one pipe, with 300 records in each message, 523 of 120,000 lines were mixed up and weren't JSON. Appending to one file kept every reading whole. But a collector that starts while the other is writing can add an empty line, as 15 of 180 starts did.
9. **A fields file that's cut just after its last comma is accepted.** With `32473,2,microstrain,signed32,` as its last bytes, 123.45 is written as 12345. An extra `offset` column is also ignored without a word.
10. **A time that a logger leaves as zeros looks real.** In microseconds, it's written as 2036-02-07T06:28:16.000000Z.

### What was tried, and was right
- 5,000 datagrams a second with the log in a file, for 30 to 130 seconds: from 1,000 streams, from 20,000, with a 1m window from four addresses, and while 15 addresses' full shares of templates expired. None was lost. Nor was any of a burst of 1,000 small datagrams.
- The fields file through links, a pipe and standard input, with 120,000 rows, with its text twice, and with a dozen other oddities. Ten more odd options.
- Output to a socket, to a closed descriptor, to the log's own file after a cut line, and to a file that's truncated while in use. A file that's renamed keeps getting the readings.
- Listening on `localhost`, an empty host, port 0 and an IPv4-mapped address. A broadcast is a session of its own.
- A stream is kept through 23 hours of silence, and forgotten by 25.

Not tried: a real logger, and link-local addresses.
