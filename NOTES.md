# Notes

## Rules that must always hold
1. One logger's templates never decode, replace or refresh another's. A template belongs to its sending address and port, its receiving address and port, and its observation domain. Even with `--merge-ports`, it doesn't follow a logger to a new port.
2. Data is decoded with the template that was announced last before it in a well-formed message, even within one message. A template that has been replaced is never used again. A copy announces nothing, whichever port it comes from.
3. A template message that the network repeats within the window never undoes a replacement, unless there was no room to remember it. It then added to `untracked`.
4. A template that isn't refreshed within its lifetime decodes nothing. Sending data doesn't refresh it.
5. Data with no live template, or with lengths that overrun its set, is counted and never becomes a reading.
6. Unless its message is malformed, has an overrun or is a copy, every other record is written once, in the order it arrived, and each number in it is what the logger sent times the engineers' scale factor. Nothing about sequence numbers, silence or the room to follow a datagram delays or drops a reading.
7. No datagram can crash the collector, hang it or use up its memory.
8. Unless a stream has untracked datagrams, each number that it passes between resets is either covered by a message that was written or, once its hole closes, in exactly one gap. It's never both. The log may lack a gap's line only if it's slow, paused or failed. If it takes lines again, one says how many were dropped, and `missing` still counts the gap.
9. Room aside, one stream never changes another's copies, gaps or silence. Each sending port is a stream of its own, except that with `--merge-ports` streams that would differ only in that port are one, with one set of totals.
10. A slow, paused or failed log never costs a reading, unless the system won't write it without waiting. That's a file on a disk that hangs, or a full terminal that the collector may not open itself. A slow reader that the log shares with the readings is also a slow output, which is waited for. A log that keeps up gets every line on time, unless the output has stalled or the line is in a burst of over 50,000.
11. A copy or a late message that arrives within the window is treated the same whether or not the output has stalled. A stall lengthens the window by at most its own length.

## Other rules
- An overrun drops all of its message's records, even those in other sets, as RFC 7011 (9.1) says. But the message's templates still take over.
- Bytes at the end of a data set that are fewer than the smallest record are padding, and the set is counted if they aren't zeros.
- The current template is the one that arrived last, whatever its export time. A replacement in a malformed message counts as lost.
- Except for the window, a datagram is timed from when it's read, and not from when it arrived. So after the output's reader stalls, its `received` is late, data that arrived in time may find its template expired, a template that waited lasts longer, and a stream may be logged as silent.
- Sixteen addresses, which may be forged, can fill the room for templates, and four the room for streams or for recent datagrams.
- A template has expired once its age equals the lifetime.
- The same link-local IPv6 address on two interfaces is two senders, even with `--merge-ports`, though they share one address's room for templates, and their readings and lines don't say which interface it was. Any source address is accepted, even `[::]:0`.
- Data that arrives before its template isn't held for later.
- Two layouts differ if their fields' enterprises, ids, lengths or order do, leaving out fields of length 0. Options templates count as one more layout. A replacement counts even if it had no room, or the old template had expired. If a message announces an id twice, only its last layout counts.
- A repeated template message whose layout was replaced is a copy even if other bytes have since brought that layout back.
- An options template isn't used, but it ends any template with the same id. Its data counts as having no template.
- A template with no room decodes only the rest of its own message, and still ends the one that it replaces.
- A datagram holds exactly one message. A malformed one belongs to no stream. One with an overrun is well-formed, so it can be a stream's first.
- A template's age, the window and `--silent-after` run on the steady clock. The last two start when a message's readings have been written. The window has passed for a datagram if that much time had when it reached the machine, and a copy doesn't start it again.
- If the machine's date is set while datagrams are arriving, they may be taken to have come earlier, but no earlier than the collector last found none waiting.
- Datagrams have the same bytes if they have the same SHA-256.
- A hole keeps its whole range until it closes, so a message that overlaps a filled part of an open hole is late. Records that a logger sends again with a new export time are written twice, with no `reset` if they lie in an open hole.
- If the numbers wrap all the way round within the window, a late message fills the newest hole that it lies in.
- Any well-formed datagram, even a copy, starts its stream's 24 hours again. A stream isn't forgotten until its holes have closed. A forgotten stream's own totals start again from 0, and `counts` keeps what it added.
- An untracked datagram of a stream that's followed still adds to its `readings` and ends its silence. It only counts for the stream's numbers if it starts at the expected one.
- Holes also close when the collector stops because its socket or its output failed. A message whose readings couldn't be written covers nothing.
- A total other than `datagrams` and the `readings` in `counts` stops at 2^63 - 1.
- Fields of length 0, and IANA's paddingOctets, are left out of readings.
- An integer may be sent in fewer bytes than its type has, and a float64 in four. Any other wrong size, a NaN, an infinity, a boolean other than 1 or 2, text that isn't UTF-8 and a time after the year 9999 are written raw. The rest of the record is still decoded.
- Zero bytes at the end of a string are removed.
- Scaling is exact in decimal, for a factor of up to 15 significant digits. A longer one is rounded to the nearest 64-bit float. A float that a logger sent is taken as the shortest decimal that stands for it.
- A time in microseconds or nanoseconds is taken to be within 68 years of the message's export time, so it carries on past 2036.
- In the fields file, each name and each enterprise and id appears once, a name has no `/` or `#`, and a scale isn't 0. No two columns may have the same name. It's only read at startup.
- If the output's reader is slow, the collector waits for it, and datagrams that overflow the system's buffer count as `lost`. Nothing is logged during that wait.
- A shutdown finishes the message in hand, and drops those still waiting, which no total counts. If the reader doesn't take that message within about 7 seconds, the last line may be cut short, and the exit code is 1.
- If the log shares its pipe or terminal with the readings and finds it full, its lines wait until no datagram is waiting.
- A log line that a failure cut short counts as dropped. The log then starts a new line, which leaves an empty one if nothing was cut.
- If the output is a file whose last line was cut short, as by a full disk, the collector ends that line as it starts, and leaves it there. If it can't read the file, it logs that and carries on.
