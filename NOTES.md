# Notes

## Open questions
1. **How much is dropped when a length overruns its set?** SPEC.md says that such data never becomes a reading, and RFC 7011 (9.1) says to discard the whole message. We follow the RFC, so that message's other records and its templates are dropped too, as if it had been lost.
2. **Are a few bytes at the end of a data set padding, or a record that was cut short?** If they're fewer than the smallest record, the RFC calls them padding, even if they aren't zeros. We keep the whole records before them, and count the set if they aren't zeros.
3. **Which template is current if datagrams are lost or reordered?** We take the one that arrived last, whatever its export time, since a logger's clock may be reset. So a logger that changes a layout should give it a new template number. If it reuses the number, and the replacement is lost or overtakes older data, that data is decoded with the wrong layout.

## Rules that must always hold
1. One logger's templates never decode, replace or refresh another's. A template belongs to its sending address and port, its receiving address and port, and its observation domain.
2. Data is decoded with the template that was announced last before it, even within one message. A template that has been replaced is never used again.
3. A template that isn't refreshed within its lifetime decodes nothing. Sending data doesn't refresh it.
4. Data with no live template, or with lengths that overrun its set, is counted and never becomes a reading.
5. Every other record is written once, in the order it arrived, and each number in it is what the logger sent times the engineers' scale factor.
6. No datagram can crash the collector, hang it or use up its memory.
