# Notes

## Open questions about the spec
None.

## Rules that must always hold
1. No pixel is lost or invented: flexible boxes fill their row or column exactly, whenever their limits allow it.
2. No box is ever smaller than its minimum, or larger than its maximum.
3. With the same labels, right-to-left is the exact mirror image of left-to-right, except inside marked boxes, where nothing changes places. That goes for lines of text as well as boxes.
4. Every word is on exactly one line, in order, and there are never more lines than `max_lines`.
5. Text is too wide for its box, or cut, only if no way of breaking it within `max_lines` would fit. Otherwise every line fits. A line that fits its room never reaches into the padding on either side.
6. An ellipsis never excuses a vertical overflow.
7. `cuts` changes nothing but whether cuts are reported. `text_align` and `text` change no box's own rectangle, and no `lines`, overflow or span.
8. An overflow never names a box inside one that's held on its axis, unless its container is that held box or lies inside it.
9. No box is blamed if the padding of the boxes around it, up to and including the container, is alone more than the container's size.
10. A sweep reports on the version of the screen that it began with, whatever is uploaded or deleted meanwhile.
11. A sweep misses nothing and invents nothing: its spans cover exactly the widths at which a preview with the same `cuts` shows that overflow. If it's canceled, that holds up to its last `progress`, counting its `open` spans.
12. A preview never waits for a sweep to finish, and a stream of requests or blank lines never stops a sweep.
13. A client that closes its sending side gets the same replies with or without a final newline after its last request.
14. Adding blank lines between requests loses no span, and changes no reply, with one exception. A sweep goes on while a long run of blank lines is read, so a cancel behind them may find it further on, or done. Blank lines that arrive with the next request take no turn.

## Other rules

### Uploads and requests
- An unknown field is refused, such as `text` in a sweep, even as `false`. So is a size outside the box's own limits.
- A measurement that no box shows has to be valid, but its words don't count toward the 100,000. In a measurement, a `width`, `words` or `space` of `null` counts as left out.
- All screens take their version numbers from one counter, which starts again when the server does.
- When memory is short, uploads and new sweeps are refused as `full`, to keep up to 64 MB free for previews and deletions. Those aren't refused, but a large preview can still need more than is left, and then its connection is reset.

### Layout
- When equal boxes can't share evenly, the earlier ones grow or shrink by the odd pixels. Centering leaves the odd pixel after the box or the line of text, in reading order.
- Unequal weights are rounded so that one more pixel to share never costs a box a pixel. That can leave a heavy box among many light ones well off its exact share. With `grow` 10 beside twenty boxes of `grow` 1, it gets 105 of 325 pixels, where its share is about 108, and the others get 11 each.
- Shrinking goes by weight alone, and isn't scaled by size as it is in CSS. An empty box with no minimum, such as an icon, can shrink to nothing without being reported.
- What doesn't fit runs past the end of its container, however it's justified or aligned. In a right-to-left edition that can make `x` negative.
- A marked box's own padding isn't mirrored, so its `start` is the left, even in Arabic. A mark inside another mark changes nothing.
- A box whose text has broken keeps the width that it was given, and doesn't close in on its longest line.
- If a box is narrower than its padding, its room is negative. Then not even a word of width 0 fits, and the missing padding counts in the overflow or the cut. Its lines begin where the start padding ends, even if that's outside the box.

### Overflows and blame
- A row or column that doesn't fit end to end has one overflow. Across it, each child that sticks out has its own.
- A box with no label or children never overflows, even if it's smaller than its padding.
- Editions aren't compared, so the label that's blamed needn't be the one that grew most in translation.
- Blame compares the least that each child needs if their parent is squeezed, and what each prefers if it isn't. A box that may shrink counts as squeezed even if its contents let it give nothing, and its stated size doesn't make it fixed. Where children are side by side, or each in its own band, the largest is blamed even if it's fixed.
- A squeezed box with an ellipsis keeps its padding, and counts as a fixed box in the blame for width. One that isn't squeezed is blamed like any label.
- A box with a stated size can be held if it's squeezed, though that size is below its maximum. Among its siblings, a held box, or one whose padding doesn't fit, ranks as the box that the blame would otherwise have reached inside it: broken text or a wrapped row, another label, or a fixed box.
- Text that has broken counts as a fixed box if its box would be as tall without it. Breaking makes no difference to the blame for width.
- Of equally large boxes, the first is blamed. If the blame moves to another box as the width changes, a new span begins.

### Connections
- A connection's sweeps take turns, and end with it. They still finish if the client closes only its sending side.
- A last line with no newline is carried out when the close arrives, so running sweeps may get further before it than they would have. It's dropped if the connection is reset.
- A connection that begins as HTTP or TLS is closed with no reply. If it sends only an HTTP request line with no line ending, that gets `not_json`.
- A client that stops reading pauses its own sweeps, and is disconnected after a minute.
