# Notes

## Open questions
1. **How much is dropped when a length overruns its set?** SPEC.md says that such data never becomes a reading, and RFC 7011 (9.1) says to discard the whole message. We drop all of that message's records, even those in other sets. But we keep its templates, against the RFC, since SPEC.md says that a replacement takes over immediately.
2. **Are a few bytes at the end of a data set padding, or a record that was cut short?** If they're fewer than the smallest record, the RFC calls them padding, even if they aren't zeros. We keep the whole records before them, and count the set if they aren't zeros. If a logger pads with as many zeros as a record takes, which the RFC forbids, they become a reading of 0.
3. **Which template is current if datagrams are lost or reordered?** We take the one that arrived last, whatever its export time, since a logger's clock may be reset. So a logger that changes a layout should give it a new template number. If it reuses the number, and the replacement is lost or overtakes older data, that data is decoded with the wrong layout. So it is if a late copy of the old template arrives, or if the replacement is in a malformed message, which counts as lost. Ending a session's templates at each malformed message would prevent that last case, but would drop its data until they're sent again.
4. **Should a datagram be timed from its arrival, if the output's reader stalls?** We time it from when it's read. So after a stall its `received` is late, data that arrived in time may find its template expired, and a template that waited lasts longer. The system's own timestamps would avoid that, but they move when the date is set.
5. **Should a shutdown decode the datagrams that are still waiting?** We drop them, and no total counts them. Decoding them would make a shutdown slower.
6. **Can everyone who reaches the port be trusted?** We suppose so. Sixteen addresses, which may be forged, can fill the room for templates, and then a new logger's are refused. A list of allowed loggers would narrow that.

## Rules that must always hold
1. One logger's templates never decode, replace or refresh another's. A template belongs to its sending address and port, its receiving address and port, and its observation domain.
2. Data is decoded with the template that was announced last before it in a well-formed message, even within one message. A template that has been replaced is never used again.
3. A template that isn't refreshed within its lifetime decodes nothing. Sending data doesn't refresh it.
4. Data with no live template, or with lengths that overrun its set, is counted and never becomes a reading.
5. Unless its message is malformed or has an overrun, every other record is written once, in the order it arrived, and each number in it is what the logger sent times the engineers' scale factor.
6. No datagram can crash the collector, hang it or use up its memory.

## Other rules
- A template's age runs on the steady clock, from when the collector read it. It has expired once its age equals the lifetime.
- The same link-local IPv6 address on two interfaces is two senders, though they share one address's room for templates, and their readings don't say which interface it was. Any source address is accepted, even `[::]:0`.
- Data that arrives before its template isn't held for later.
- Withdrawals are ignored, as RFC 7011 (8.4) says for UDP.
- An options template isn't used, but it ends any template with the same id. Its data counts as having no template.
- Templates may take 256 MiB in all, and 16 MiB for one sending address, at 512 bytes each and 32 for each field. That's about 25,000 small ones for an address. Expired ones give up their room within a minute.
- A template with no room decodes only the rest of its own message, and still ends the one that it replaces.
- A datagram holds exactly one message. Sequence numbers are passed on, but aren't used to find gaps or duplicates.
- Fields of length 0, and IANA's paddingOctets, are left out of readings.
- An integer may be sent in fewer bytes than its type has, and a float64 in four. Any other wrong size, a NaN, an infinity, a boolean other than 1 or 2, text that isn't UTF-8 and a time after the year 9999 are written raw. The rest of the record is still decoded.
- Zero bytes at the end of a string are removed.
- Scaling is exact in decimal, for a factor of up to 15 significant digits. A longer one is rounded to the nearest 64-bit float. A float that a logger sent is taken as the shortest decimal that stands for it.
- A time in microseconds or nanoseconds is taken to be within 68 years of the message's export time, so it carries on past 2036.
- In the fields file, each name and each enterprise and id appears once, a name has no `/` or `#`, and a scale isn't 0. Extra columns are ignored, but no two columns may have the same name. It's only read at startup.
- If the output's reader is slow, the collector waits for it, and datagrams that overflow the system's buffer count as `lost`. Counts aren't logged during that wait.
- A shutdown finishes the message in hand, and drops those still waiting. If the reader doesn't take that message within about 7 seconds, the last line may be cut short, and the exit code is 1.
- If the output is a file whose last line was cut short, as by a full disk, the collector ends that line as it starts, and leaves it there. If it can't read the file, it logs that and carries on.
