# Notes

## Open questions about the spec
None.

## Rules that must always hold
1. No pixel is lost or invented: flexible boxes fill their row or column exactly, whenever their limits allow it.
2. No box is ever smaller than its minimum, or larger than its maximum.
3. With the same labels, right-to-left is the exact mirror image of left-to-right, except inside marked boxes, where nothing changes places. That goes for lines of text as well as boxes.
4. A sweep reports on the version of the screen that it began with, whatever is uploaded or deleted meanwhile.
5. A sweep misses nothing and invents nothing: its spans cover exactly the widths at which a preview with the same `cuts` shows that overflow.
6. A preview never waits for a sweep to finish, and a stream of requests or blank lines never stops a sweep.
7. An overflow never names a box inside one that's held on its axis, unless its container is that held box or lies inside it.
8. A client that closes its sending side gets the same replies with or without a final newline after its last request.
9. Every word is on exactly one line, in order, and there are never more lines than `max_lines`.
10. Text is too wide for its box, or cut, only if no way of breaking it within `max_lines` would fit. Otherwise every line fits.
11. An ellipsis never excuses a vertical overflow, and `cuts` changes nothing but whether cuts are reported.
12. A screen with no `words`, `max_lines` or `ellipsis` pays next to nothing for them: its answers don't depend on them, and it's about as fast as it would be without them.
13. A line that's no wider than its room never reaches into the padding on either side.
14. `text_align` and `text` change no box's own rectangle, and no `lines`, overflow or span.
15. No box is blamed if the padding of the boxes around it, up to and including the container, is alone more than the container's size.
16. A canceled sweep's spans, with its `open` ones, cover exactly the overflows that previews show, up to its last `progress`.
17. Adding blank lines between requests changes no reply, and loses no span.

## Other rules
- Only rows wrap their children, and a label breaks only if it's measured in `words`.
- A box whose text has broken keeps the width that it was given, and doesn't close in on its longest line.
- If a box is narrower than its padding, its room is negative. Then not even a word of width 0 fits, and the missing padding counts in the overflow or the cut.
- A squeezed box with an ellipsis keeps its padding, and counts as a fixed box in the blame for width. One that isn't squeezed is blamed like any label.
- A measurement that no box shows has to be valid, but its words don't count toward the 100,000. In a measurement, a `width`, `words` or `space` of `null` counts as left out.
- When equal boxes can't share evenly, the earlier ones grow or shrink by the odd pixels. Centering leaves the odd pixel after the box or the line of text, in reading order.
- Shrinking goes by weight alone, and isn't scaled by size as it is in CSS. An empty box with no minimum, such as an icon, can shrink to nothing without being reported.
- What doesn't fit runs past the end of its container, however it's justified or aligned. In a right-to-left edition that can make `x` negative.
- A marked box's own padding isn't mirrored, and a mark inside another mark changes nothing.
- The text of a marked box, or of any box inside one, is placed from left to right in every edition (rule 3). So there `start` is the left, even in Arabic.
- An ellipsis cuts every line that's too wide, and not just the last. If the room is negative, the line of width 0 is where the start padding ends, even if that's outside the box.
- A sweep is refused if it has the field `text` at all, even as `false`.
- A row or column that doesn't fit end to end, or is smaller than its padding, has one overflow. Otherwise, each child that sticks out has its own.
- Editions aren't compared, so the label that's blamed needn't be the one that grew most in translation.
- Blame compares the least that each child needs if their parent is squeezed, and what each prefers if it isn't. A box that may shrink counts as squeezed even if its contents let it give nothing, and its stated size doesn't make it fixed. Where children are side by side, or each on its own line, the largest is blamed even if it's fixed.
- A box with a stated size can be held if it's squeezed, though that size is below its maximum. Among its siblings, a held box, or one whose padding doesn't fit, ranks as the box that the blame would otherwise have reached inside it: broken text or a wrapped row, another label, or a fixed box.
- Text that has broken counts as a fixed box if its box would be as tall without it. Breaking makes no difference to the blame for width.
- Of equally large boxes, the first is blamed. If the blame moves to another box as the width changes, a new span begins.
- A box with no label or children never overflows, even if it's smaller than its padding.
- An unknown field is refused, and so is a size outside the box's own limits.
- All screens take their version numbers from one counter, which starts again when the server does.
- A connection's sweeps take turns, and end with it. They still finish if the client closes only its sending side.
- Blank lines that arrive with the next request take no turn. But sweeps carry on while more input is read (rule 6), so a cancel behind kilobytes of blank lines can find its sweep further on, or done, as it would if it had been sent later.
- A last line with no newline is carried out when the close arrives, so running sweeps may get further before it than they would have. It's dropped if the connection is reset.
- A connection that begins as HTTP or TLS is closed with no reply. If it sends only an HTTP request line with no line ending, that gets `not_json`.
- A client that stops reading pauses its own sweeps, and is disconnected after a minute.
- When memory is short, uploads and new sweeps are refused as `full`, but previews and deletions still work. Up to 64 MB is kept free for them.
