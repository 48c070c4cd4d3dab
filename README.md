# Screen Layout Sweeps

This is a layout server for designers who are preparing a screen in another language, such as an Arabic edition of an app. Translated labels are often longer, and may stop fitting at widths that nobody thought to look at.

A designer's tool connects over TCP, and sends the screen as nested rows and columns of boxes, with the measured size of each label in each edition. It can then ask for a *preview*, which lays the screen out at one width, from left to right or from right to left. Or it can start a *sweep*, which tries every width in a range, and reports each *span* of widths where something overflows, naming the box that's responsible.

## An example
Run these commands in one bash shell, from the top of the project. First build the server and start it:

```bash
stet build
tmp/main --listen 127.0.0.1:7400 &
sleep 1
```

It prints `listening on 127.0.0.1:7400`. Now send it three requests. The first stores a toolbar that has a logo and a title, in English and Arabic. The second previews the Arabic at 400 pixels, and the third sweeps it from 320 to 1,920.

```bash
exec 3<>/dev/tcp/127.0.0.1/7400
cat >&3 <<'END'
{"type":"put","screen":"home","root":{"id":"bar","gap":8,"children":[{"id":"logo","width":40,"never_mirror":true},{"id":"title","label":"welcome","grow":1}]},"editions":{"en":{"direction":"ltr","labels":{"welcome":{"width":180,"height":20}}},"ar":{"direction":"rtl","labels":{"welcome":{"width":300,"height":24}}}}}
{"type":"preview","screen":"home","edition":"ar","width":400}
{"type":"sweep","screen":"home","edition":"ar","from":320,"to":1920}
END
head -n 5 <&3
```

The server replies:

```json
{"type":"stored","screen":"home","version":1}
{"type":"layout","version":1,"boxes":[{"id":"bar","x":0,"y":0,"width":400,"height":24},{"id":"logo","x":360,"y":0,"width":40,"height":24},{"id":"title","x":0,"y":0,"width":352,"height":24}],"overflows":[]}
{"type":"started","sweep":1,"version":1}
{"type":"span","sweep":1,"from":320,"to":347,"box":"title","container":"bar","axis":"horizontal","pixels":28}
{"type":"done","sweep":1,"version":1,"spans":1}
```

The `span` is what the sweep found. At every width from 320 to 347 pixels, the Arabic `title` makes `bar` overflow, by up to 28 pixels. It's the only span, so the toolbar fits at all the other widths.

To finish, close the connection and stop the server:

```bash
exec 3>&-
kill $!
```

## The protocol
Each message is one line of JSON, and ends with a newline. Each request gets one reply, in order. When a client closes its sending side, any bytes after its last newline are one more request, so a file can be piped in without a final newline. An unfinished line isn't carried out if it's the server that ends the connection.

A line that's empty, or has only spaces, tabs and carriage returns, is skipped with no reply, even if it's the last and has no newline. Like a request, it keeps the connection from being idle, never stops a sweep, and is subject to the limit on a line's length.

| Request | Fields | Reply |
|-|-|-|
| `put` | `screen`, `root`, `editions` | `stored`, with the new `version`. Every edition has to measure every label that the screen uses. |
| `preview` | `screen`, `edition`, `width`, optional `height`, `cuts` and `text` | `layout`, with `boxes` in the order they were written, and `overflows`. `x` and `y` count from the screen's top left. |
| `sweep` | `screen`, `edition`, `from`, `to`, optional `height` and `cuts` | `started`, with the `sweep`'s number on this connection and the `version` that it uses throughout. |
| `cancel` | `sweep` | `canceled`, with the spans that were still `open`. That sweep sends nothing more. |
| `list` | | `screens`, with each one's latest version. |
| `delete` | `screen` | `deleted`. Sweeps that have started carry on. |

Without a `height`, the screen scrolls, and is as tall as it needs to be.

Sweeps send these between the replies, so keep reading while you write:

| Message | Meaning |
|-|-|
| `span` | One overflow shows at every width `from` to `to`, inclusive, by at most `pixels`. It's sent once it has ended. |
| `progress` | Every width up to `width` has been tried. A short sweep sends none. |
| `done` | The sweep is complete, and sent this many `spans`. If the connection ends first, it wasn't complete. |

A `canceled` always has `open`, which lists, in any order, each span that had begun and hadn't been sent at that sweep's last `progress`. Each has a span's fields, without `type` and `sweep`. Its `to` is that `progress`'s width, and its `pixels` is the worst up to there. The list is empty if there's no such span, or no `progress` was sent.

A refused request changes nothing. It gets an `error` with a `message`, and one of these as its `code`: `bad_request`, `bad_screen`, `no_such_screen`, `no_such_edition`, `no_such_sweep`, `too_many_sweeps`, `full`, or `not_json`, which also closes the connection. Before the server closes one for being `idle` (a minute with no request, blank line or sweep), `full`, `line_too_long` or `shutting_down`, it sends a `goodbye` with that `reason`.

Sizes are whole pixels up to 100,000, weights go up to 1,000, and names up to 200 bytes. A line can be 4 MiB, and a screen can have 10,000 boxes, 256 deep. In each edition its boxes can show 100,000 words, counting a label once for each box that shows it. The server holds 10,000 screens, and a connection runs 64 sweeps at once.

## Boxes
Only `id` is required, and it has to be unique in its screen.

| Field | Meaning |
|-|-|
| `label` or `children` | The name of a measured label, or a list of boxes. |
| `max_lines` | How many lines its label may break into, from 1 (the default) to 1,000. |
| `ellipsis` | If true, a label that's too wide is cut short, and doesn't overflow. |
| `text_align` | Where each line of its label goes across the box: `start` (the default), which is the side where reading begins, `center` or `end`. |
| `flow` | `row` (the default), `column`, or `wrap`, a row that starts a new *band* of children, below the last, when the next child's preferred width doesn't fit. Its bands share spare height equally. |
| `width`, `height` | The preferred size, including padding. By default it's what the contents prefer. |
| `min_width`, `max_width`, `min_height`, `max_height` | Limits that always hold. |
| `grow`, `shrink` | Its weight in sharing the spare or missing pixels along its parent. Both default to 0. It stops shrinking at its minimum, or sooner if its contents need the room. |
| `padding` | Any of `start`, `end`, `top` and `bottom`. `start` is the side where reading begins. |
| `gap` | Pixels between children, and between bands. |
| `justify` | Where children go along the box: `start` (the default), `center`, `end` or `between`. |
| `align` | Where they go across it: `stretch` (the default), `start`, `center` or `end`. Across its parent, a box keeps a stated size, and otherwise takes no more room than there is. |
| `never_mirror` | In a right-to-left edition, this box moves to its mirrored place, but everything inside stays left to right, including its own text. |

## Text
Each edition measures a label in one of two forms. `{"width":120,"height":20}` counts as one word. `{"words":[50,30,40],"space":10,"height":20}` gives 1 to 1,000 word widths in reading order, the space between neighbors on a line, and one line's height.

- **Breaking.** A box's *room* is its width less its padding. Each line in turn takes as many words as fit the room, and at least one, and the last of its `max_lines` takes all that are left. In a preview, a box whose label is measured in `words` has `lines`, the number of words on each, as in `"lines":[2,1]`.
- **Sizes.** Text prefers to be on one line. The least that it needs is the narrowest room in which it fits on `max_lines` lines, and it's as tall as the lines that it has. So in a column it breaks to fit, and in a row it does so only if its box may `shrink`.
- **Overflows.** With less room than its text needs, a box overflows by how much wider it would have to be, which can be less than the last line sticks out.
- **Ellipsis.** With an `ellipsis`, text needs no width and has no horizontal overflow of its own. It prefers the same width, breaks by the same rule, and can still be too tall.
- **Cuts.** A `preview` or `sweep` with `"cuts":true` also reports the overflow that each such box would have of its own, at the width that it has, without its ellipsis. Only those overflows and spans have `"cut":true`, and `done` counts them.
- **Where lines go.** A `preview` with `"text":true` gives each box that has a label a `text`, with a rectangle for each line, top line first, as in `"text":[{"x":20,"y":0,"width":140,"height":20}]`. `x` and `y` count from the screen's top left. A line is as wide as its words and the spaces between them, and has the label's `height`. The first is just below the top padding, and each other is directly below the one before, however tall the box is.
- **Alignment.** `text_align` places each line in the room, and changes nothing else. A line that's wider than the room is placed as for `start`, and runs past the end. With an `ellipsis`, it's first cut to the room's width, or to 0 if the room is negative.

It's a `bad_screen` if a box with no label has `max_lines` above 1, a true `ellipsis`, or a `text_align` of `center` or `end`.

## Overflows
An overflow is anything that reaches into or past its `container`'s padding, on either `axis`. There's no `container` if the root is larger than the screen. `box` is the one responsible:

- A box that's too small for its own label, or its own bands, is responsible itself.
- So is a box that has children and is smaller than its own padding. On that axis it's the container of just one overflow, whose `pixels` is the furthest that any child reaches. Its children keep their own overflows.
- Otherwise, a child whose stated size or minimum makes it stick out across its parent is responsible for that.
- If children don't fit end to end, it's the largest one whose size comes from a label, however deep inside it, or the largest of all if there's none. That rule is followed down until it reaches a label, a box of fixed size or, for height, a row that has wrapped, which counts as a label.
- Where heights add up, a child whose height comes from text on more than one line, or from a row that has wrapped, goes ahead of one whose height comes from any other label. So a paragraph that has broken is blamed before a taller heading. Among children side by side, it's always the tallest.
- On its way down, the blame also stops at a box that's *held*, such as a paragraph that's capped at a `max_width`. A box is held on an axis if its contents and padding ask for more than its maximum: by the least that they need if it's squeezed, and by what they prefer if it isn't. Being held doesn't change which sibling is chosen, and a container's own maximum doesn't affect the blame for its own overflow.
- The blame also stops where padding doesn't fit. Start with the container's size, and take away its padding, and then that of each box on the way down. The box whose padding takes this below zero is responsible, and exactly zero fits. This doesn't change which sibling is chosen either.

## Running a server
Screens are kept only in memory, so a restart loses them. There's no sign-in, and any client can replace or delete any screen, so listen only where you trust everyone.

To limit the server's memory, set `STET_MEMORY`, as in `STET_MEMORY=1G`. Without it, the limit is the container's, or else the machine's memory. The largest screens need 256M or more. A connection that needs more memory than is left may be reset, even for a preview. The client can then connect again, and repeat any request that had no reply and any sweep that had no `done`.

The server allows one connection for each whole 8M of its memory limit, so 32 at `256M` and 128 at `1G`. Idle connections count, and the next gets a `goodbye` with `full`. Connections also can't take more than three quarters of the process's file descriptors.

Sweeping from 320 to 1,920 pixels took 0.07 s for 300 boxes, 2.5 s for 10,000, and 0.2 s for 100 boxes of 1,000 words each. A preview of 300 boxes took 1 to 2 ms while 200 clients were sweeping. One of 10,000 boxes with the `text` of 100,000 lines took 0.04 s, and its reply was 18 MB.

## What's proved
`stet prove` proves these rules for every screen, at every size. They're about the server's own values, between reading a request's JSON and writing its reply, and about work that finishes.

- **A screen that's accepted is the one that was sent.** It has the same boxes, with the same settings, in the same tree and order. It's filed under its name and its version's number, and storing or deleting it changes no other screen.
- **Every box keeps to the minimum and maximum that it was sent with,** on both axes and in both directions.
- **No pixel is lost** along any row, any column, or any band of a wrapped row. Its children never overlap, and fill the room inside the padding exactly, with just the gaps between. They leave some empty only if each one that may grow is at its maximum, and run past the end only if each is as small as it may get.
- **Every word is on exactly one line,** in order, and there are never more lines than `max_lines`. A box's `lines` follow the rule for breaking, at the width that it has.
- **A label that's measured in words is reported as too wide for its box, or as cut, only if no way of breaking it would fit.** If it isn't reported, every line fits, unless the box has an ellipsis and `cuts` weren't asked for.
- **No box is blamed if the padding of the boxes around it, up to and including the container, is alone more than the container's size.** The box that's named is always the container or inside it.
- **Each line in a box's `text` has the size and the place that [Text](#text) describes.** Every box with a label gets `text`, and no other does. Adding `text` changes nothing else about a box.
- **A line that's no wider than its room never reaches into the padding** on either side.
- **Right-to-left is the exact mirror image** of left-to-right, for boxes and for lines of text, if two editions measure their labels alike. A `never_mirror` box moves too, but its text and everything inside it keep their places within it.
- **A sweep keeps its version.** Every width is tried on the version that `started` names, whatever requests are answered meanwhile, and `done` names the same one.
- **A cancel stops no sweep but the one that it names.**
- **A finished sweep has missed nothing and invented nothing.** Its spans cover exactly the widths at which the server finds that overflow, with cuts if it asked for them. Each span is as long as it can be, has the worst `pixels`, and becomes one message. `done` comes only after the last width, and counts them.
- **A canceled sweep has missed nothing and invented nothing, up to its last `progress`.** Its spans, with its `open` ones, cover exactly the widths at which the server finds that overflow. Each open one ends at that `progress`'s width, has the worst `pixels` up to there, and is in the reply once.

## What's only tested
`stet test --scripts` tests everything else. It isn't proved that the work finishes. Arithmetic and indexes are checked at run time, and a failed check ends that connection.

**The rest of the layout** is compared with a slow, separate model on random screens. That covers:
- What a box prefers and needs, including the height of its text, how the root fits the screen, `justify` and `align`, where a row wraps, and how its bands share its height.
- Finding the overflows at one width, apart from the rule for labels above. That includes each one's `pixels`, and whether it's marked as a cut.
- Which box is responsible for each, apart from the rule for padding above. That includes that the blame stops no sooner than it should.

**Other tests on random input** check these rules:
- A fixed box isn't blamed for a row or a column where a shorter label would help, though a box with a label inside may be if it's held or its padding doesn't fit. A label on one line isn't blamed for a column's height if broken text adds to it. If every box may shrink, a label that has room to spare isn't blamed.
- No overflow names a box inside a held one, unless its container is that held box or lies inside it.
- Asking for `cuts` changes no other overflow or span, and `text_align` changes no box's rectangle, `lines` or overflow.
- Shares follow the weights, and one more pixel to share never costs a box a pixel.

**The protocol** is tested on the whole server, both simulated and built:
- JSON is read and written correctly, a valid screen is accepted, and an invalid one is refused.
- A preview or a sweep gets the latest version, in the edition that it names. A preview's reply has the rectangles and overflows for the screen, size and options that it names.
- A preview has `text` only if it asks, and asking changes no overflow. `text_align` changes no span.
- A cancel or a delete takes effect, and a sweep's `progress` and spans are written before its cancel's reply.
- A sweep that isn't canceled finishes, and its messages are all written. It takes turns with its connection's requests, so neither holds up the other.
- A client that closes its sending side gets the same replies with or without a final newline.
- Short runs of blank lines between requests change no reply, and lose no span. A sweep carries on while a long run is read, so a cancel behind one may find it further on, or done.
- The server copes with uploads, deletions and cancels in the middle of a sweep, several clients at once, a client that stops reading, and the largest screens.
- Uploads and sweeps are refused when memory is short, both in a simulation and on a real server that's limited to 256 MB.
- The number of connections is as given above, at `256M` and at `1G`.
