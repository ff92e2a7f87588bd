# Notes

## Open questions
- **What does a log look like?** SPEC.md gives no format. An event is taken to be a line of text with a date and time, a device and a value. A logger that writes its times another way loses nothing, but its log hardly shrinks.
- **How few is "a few bits"?** It's taken as under 4 on average for an event that a timer causes, in a log of whole seconds. Digits that are only jitter can't be predicted, and cost about 3.3 bits each.

## Rules that must always hold
1. I get my log back exactly: every time and every value, in the order that they were written.
2. Something that was expected and never happened doesn't turn up in my log.
3. A pairing is in my archive only if the archive would be larger without it.
4. The queue of pending expectations never holds more than its fixed size.
5. An event that comes when it's expected costs only a few bits, whatever came in between.
6. If the card damages my archive, I'm told so, and I'm never given wrong events.
