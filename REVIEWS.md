# Reviews

## 2027-01-06, at 1c5039e

One bug was found. Below, T and D(s, n) are as in TICKET.md: T announces template 256 as a 4-byte `microstrain`, and D(s, n) is a message numbered s with n records for it. A and B are two ports on 127.0.0.1. Everything was seen in the built program, with the demo's fields file.

### Bug: a copy that waits behind another message's slow write is written twice
- **Input.** Use the default options, and pipe the output to a reader that takes nothing for 11 seconds. Without a pause, A sends T and D(0, 10). Then 127.0.0.2 sends T and D(0, 10000), which fills the pipe. Then A sends the same bytes of D(0, 10) again, and D(10, 10).
- **Right answer.** A has 20 readings, one duplicate and no `reset`. The copy arrived just after its original, and NOTES.md says that "a copy that waited behind a slow write is still a copy". Its line on timing a datagram from when it's read lists what a stall can do, and a repeated reading isn't among them.
- **What it did.** A has 30 readings, with records 0 to 9 written twice, so their stress cycles would be counted twice. `duplicate` is 0, and there's a false `reset`, with `expected` 10 and `sequence` 0. Nothing in the log shows the stall. A copy is only caught if the slow write was its own original's.

### For the owner to decide
These follow the rules as they're written, but could hurt a user.

With `--merge-ports`:
1. **Data that's dropped after a reboot doesn't show as missing,** though open question 1 in NOTES.md says that it does. A sends T and D(5000, 10). B sends D(0, 10), D(10, 10), T and D(20, 10). Twenty records are dropped, and `missing` is 0. The only signs are a `reset` with `sequence` 20, and `no_template`.
2. **The switch can lose readings that are kept without it** (open question 2). A sends one message that holds both T and D(0, 10). B sends the same bytes, and then D(10, 10) and D(20, 10). Those last 20 records are dropped as `no_template`, and `missing` is still 0 at shutdown. Without the switch, they're written.
3. **One late datagram from before a reboot gives a large false gap.** A sends T and D(50000, 10). B sends T and D(0, 10). A's D(50010, 10) arrives next, and then B's D(10, 10). Nothing was lost, but there's a `gap` of 49,990.
4. **A reboot can give a false gap of up to 100,000,000, and no `reset`.** A sends T and D(4200000000, 10), and B sends T and D(0, 1). The `gap` is 94,967,286.
5. **An old port keeps a layout that the logger has since replaced.** A sends T. B announces 256 as a 2-byte `temperature_c`. A then sends 21.5 and 21.6 degrees, which become one reading of 140,904.56 microstrain, with no warning.
6. **A logger that changes ports often can fill its room for templates.** With 20 templates of 10 fields, sent from each new port, all data from the 1,010th port on was dropped, with `over_quota`. At the default lifetime, that takes a new port about every 1.8 seconds.

With or without it:

7. **A stalled reader also causes false gaps.** With the bug's setup, A sends T, D(0, 10) and D(20, 10) before the large message, and D(10, 10) and D(30, 10) just after it. All 40 records are written, but there's a `reset`, and two gaps that add up to 20.
8. **A gap can name the wrong records.** A message numbered 0 has five records for an unknown template, and then two for 256. D(7, 1) follows. Records 0 to 4 were dropped, but the `gap` says 2 to 6.
9. **After a failed write, the totals leave out lines that are in the output.** A shutdown while the reader was stalled left 5,176 whole lines in the pipe, and `readings` was 2. The exit code was 1.
10. **Closing the terminal loses the open holes.** SIGHUP ends the collector at once, with no last `gap`, `stream` or `counts`.

### What was tried, and was right
- 60,000 random messages with the switch, and 60,000 without, against a model written from the tickets. They had holes, late messages, copies, restarts and wrapping numbers, from four ports on two addresses. Every `gap`, `reset` and `stream` line matched.
- 100,000 values of all 20 types, at right and wrong sizes, against exact arithmetic. 100,000 messages with random damage caused no crash, and no reading that wasn't valid JSON.
- About 50 odd fields files, such as a spreadsheet's, and 20 odd options.
- IPv4 and IPv6 senders to `[::]`, two receiving addresses, and a second collector on the same port.
- Expiry, gaps, silence and the minute's totals, over two minutes on the real clock.
- A full room of templates, and one of streams and datagrams, whose 380,000 gaps were all logged at shutdown. Filling 50,000 holes in one stream took about 2 seconds.
- A full disk, a closed output, and readings and the log in one slow pipe.

Not tried: a real logger, link-local addresses, and forgetting a stream after 24 hours.
