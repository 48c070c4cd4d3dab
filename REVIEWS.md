# Reviews

The owner has settled all twelve questions below. Numbers 5, 8, 10, 11 and 12 led to changes, which README.md describes, and the others stand as the program has them.

## 2027-01-08, of commit 2c49aad
**No bug found.** All of this was tried on the built server, over TCP:
- **Layout.** About 138,000 random screens, at four widths in both directions, against a checker written outside the project. It checked limits, overlaps, `lines`, `text`, and each overflow's and cut's container and `pixels`. On a tenth of them, a sweep's spans were compared with a preview at every width. Blame was only read, and tried by hand.
- **Input.** About 75 odd requests: repeated and unknown fields, nulls, fractions, huge numbers, bad UTF-8, names at their limit, and names that look like HTTP.
- **Connections.** Uploads racing with sweeps, an upload that arrives in pieces during a sweep, one that takes 75 s, a slow reader, an idle client, clients that vanish mid-sweep, a repeated delete, and a restart. With 200 clients sweeping, a small preview took at most 1 ms.
- **Size.** About 10,000 boxes, side by side or 256 deep (at most 2.6 s to sweep 320 to 1,920), 64 such sweeps at once, 10,000 screens, and a full server at 256 MB, 512 MB and 1 GB.

### For the owner to decide
These follow from README.md or NOTES.md, or aren't ruled out by them, but could hurt a user.
1. **The label that's blamed needn't be the one that translation lengthened.** A row holds `brand`, 200 wide in both editions, and `save`, 40 in English and 150 in Arabic. At width 320 only the Arabic overflows, and it names `brand`. Should blame compare editions?
2. **A label can vanish with nothing reported.** A row holds a 150-wide label with `ellipsis` and `shrink`, and a 320-wide box. At width 320 the label is 0 wide, and there are no overflows unless `cuts` is asked for. Should a label that's cut to nothing always be reported?
3. **Arabic text in a `never_mirror` box starts at the left.** A 30-wide label in a 200-wide marked box is at x 0. The ticket for `text_align` says that `start` is the right in Arabic, and doesn't mention marks. Which is wanted?
4. **Short of memory, a large preview or a started sweep can be reset with no reply,** although NOTES.md says that previews still work. With `STET_MEMORY=256M`, and 10,000 boxes with 200-byte ids that all overflow:
   - On a full server, one preview with `text` was answered, but three of four at once were reset.
   - Of 20 clients that each asked for 8 sweeps, 12 were reset.
   - On a full server, a preview whose reply is 32 MB was reset every time, even alone. That took a root id of 200 control characters. One of 22 MB was answered.

   The server stayed up, and kept its screens. Should such a request wait, or get `full`?
5. **A blank line ends the connection's sweeps.** A piped file with a sweep and then an empty line gets `started` and `not_json`, and no spans. Should blank lines be skipped?
6. **Anyone who can connect can replace or delete any screen, and a restart loses them all.** Versions then begin again at 1, so a tool that remembers a version may take a different screen for the one it knew.
7. **A heavy box among many light ones can be well off its exact share.** With `grow` 1,000 beside 100 boxes of `grow` 1, it gets 500 of 600 pixels, where its share is 545. With 10 beside twenty of 1, it gets 105 of 325, and not 108. No pixel is lost, and this rounding keeps a box from narrowing as the screen widens.

## 2027-01-09, of commit 71bf45c
**No bug found.** This looked where the last review didn't, again on the built server, over TCP:
- **Blame.** About 36,000 overflows on random screens, on both axes, against a checker written outside the project. All named the box that README.md and NOTES.md say. On small screens, each label was also shortened in turn, to see whether another would have helped more than the box that was named.
- **Placement.** About 20,000 random screens in both directions, for the root's fit to the screen, `justify`, `align`, and where rows wrap.
- **Order of messages.** 600 clients, 12 at once, each sent 60 random uploads, previews, sweeps, cancels and deletes in odd pieces, and then closed its sending side. Every reply came in order, and every preview and finished sweep matched the version that it named.
- **Ends of connections.** Sweeps of nearly two minutes on a connection that was open, half closed, or partway through a line. The idle minute after such a sweep, a client that stops reading, and a shutdown during sweeps. Lines within two bytes of 4 MiB, with each line ending and with none. A bad line with 48 MB behind it, and a byte-order mark.
- **Size and memory.** The largest numbers in each flow, and the 256th and 257th levels. 64 sweeps of 64 versions with 30,000 overflows each (7 s, and under 800 MB). 254 nested overflows around 9,700 labels (6.5 s to sweep 320 to 1,920). Filling and emptying the server at 256 MB and 1 GB, and 20,000 rounds of upload, sweep and cancel, with no leak. On one core with 50 clients sweeping, a preview of 300 boxes took at most 5 ms.

### For the owner to decide
As before, README.md or NOTES.md allows these, but they could hurt a user. The seven above are still open.

8. **Too much padding is blamed on what's inside it.** A row holds `card`, with padding of 200 at its start and end, which holds a 4-wide `dot`. At width 320 the overflow of 84 names `dot`, though removing it would leave 80. If a root column has that padding, each child is reported by 80, even one that's 0 wide and states no width. Should a box be named when its own padding doesn't fit?
9. **An icon can shrink to nothing, and even `cuts` doesn't show it.** A row holds `icon`, with `width` 40 and `shrink` 1, and a 320-wide label. At width 320 the icon is 0 wide, and nothing is reported. Unlike gap 2, no option reveals this, and only a `min_width` prevents it. Should a sweep report a box that vanishes?
10. **For height, a one-line heading can be blamed ahead of the text that broke.** A column holds a 48-high `title`, and a `body` with `max_lines` 2 and two 200-wide words on 20-high lines. At 320 by 80, `body` breaks, and the overflow of 8 names `title`, which no shorter wording would make less tall. Should text that has broken go first?
11. **A sweep that's stopped early can look clean when every width overflowed.** A row holds a 90,000-wide label and 9,000 empty boxes. A sweep from 320 to 100,000 sends `progress` past 324 and 329, and if it's then canceled, no span, since the span hadn't ended. Should `progress` or `canceled` say which overflows are still open?
12. **At 256 MB, the server takes only 32 connections.** The 33rd gets a `goodbye` with `full`, even if the others are idle or sweeping and little memory is in use. README.md suggests that size, and doesn't give this limit. Should it?
