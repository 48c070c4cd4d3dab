# Screen Layout Sweeps

A TCP server that lays out nested boxes from left to right or from right to left, and sweeps through screen widths to find where translated labels stop fitting.

    stet build
    tmp/main --listen 127.0.0.1:7400

Screens are kept in memory, and there's no sign-in, so listen only where you trust everyone.

## An example
Each message is one line of JSON. This stores a toolbar in English and Arabic, then previews and sweeps the Arabic:

```bash
exec 3<>/dev/tcp/127.0.0.1/7400
cat >&3 <<'END'
{"type":"put","screen":"home","root":{"id":"bar","gap":8,"children":[{"id":"logo","width":40,"never_mirror":true},{"id":"title","label":"welcome","grow":1}]},"editions":{"en":{"direction":"ltr","labels":{"welcome":{"width":180,"height":20}}},"ar":{"direction":"rtl","labels":{"welcome":{"width":300,"height":24}}}}}
{"type":"preview","screen":"home","edition":"ar","width":400}
{"type":"sweep","screen":"home","edition":"ar","from":320,"to":1920}
END
head -n 5 <&3
```
```json
{"type":"stored","screen":"home","version":1}
{"type":"layout","version":1,"boxes":[{"id":"bar","x":0,"y":0,"width":400,"height":24},{"id":"logo","x":360,"y":0,"width":40,"height":24},{"id":"title","x":0,"y":0,"width":352,"height":24}],"overflows":[]}
{"type":"started","sweep":1,"version":1}
{"type":"span","sweep":1,"from":320,"to":347,"box":"title","container":"bar","axis":"horizontal","pixels":28}
{"type":"done","sweep":1,"version":1,"spans":1}
```
So from 320 to 347 pixels, the title makes the bar overflow, by up to 28.

## The protocol
Each request gets one reply, in order.

| Request | Fields | Reply |
|-|-|-|
| `put` | `screen`, `root`, `editions` | `stored`, with the new `version`. Every edition has to measure every label that the screen uses. |
| `preview` | `screen`, `edition`, `width`, optional `height` | `layout`, with `boxes` in the order they were written, and `overflows`. `x` and `y` count from the screen's top left. |
| `sweep` | `screen`, `edition`, `from`, `to`, optional `height` | `started`, with the `sweep`'s number on this connection and the `version` that it uses throughout. |
| `cancel` | `sweep` | `canceled`. That sweep sends nothing more. |
| `list` | | `screens`, with each one's latest version. |
| `delete` | `screen` | `deleted`. Sweeps that have started carry on. |

Without a `height`, the screen scrolls, and is as tall as it needs to be.

Sweeps send these between the replies, so keep reading while you write:

| Message | Meaning |
|-|-|
| `span` | One overflow shows at every width `from` to `to`, inclusive, by at most `pixels`. It's sent once it has ended. |
| `progress` | Every width up to `width` has been tried. A short sweep sends none. |
| `done` | The sweep is complete, and sent this many `spans`. If the connection ends first, it wasn't complete. |

A refused request changes nothing. It gets an `error` with a `message`, and one of these as its `code`: `bad_request`, `bad_screen`, `no_such_screen`, `no_such_edition`, `no_such_sweep`, `too_many_sweeps`, `full`, or `not_json`, which also closes the connection. Before the server closes one for being `idle` (a minute with no request or sweep), `full`, `line_too_long` or `shutting_down`, it sends a `goodbye` with that `reason`.

Sizes are whole pixels up to 100,000, weights go up to 1,000, and names up to 200 bytes. A line can be 4 MiB, and a screen can have 10,000 boxes, 256 deep. The server holds 10,000 screens, and a connection runs 64 sweeps at once.

## Boxes
Only `id` is required, and it has to be unique in its screen.

| Field | Meaning |
|-|-|
| `label` or `children` | The name of a measured label, or a list of boxes. |
| `flow` | `row` (the default), `column`, or `wrap`, a row that starts a new line when the next child's preferred width doesn't fit. Its lines share spare height equally. |
| `width`, `height` | The preferred size, including padding. By default it's what the contents prefer. |
| `min_width`, `max_width`, `min_height`, `max_height` | Limits that always hold. |
| `grow`, `shrink` | Its weight in sharing the spare or missing pixels along its parent. Both default to 0. It stops shrinking at its minimum, or sooner if its contents need the room. |
| `padding` | Any of `start`, `end`, `top` and `bottom`. `start` is the side where reading begins. |
| `gap` | Pixels between children, and between lines. |
| `justify` | Where children go along the box: `start` (the default), `center`, `end` or `between`. |
| `align` | Where they go across it: `stretch` (the default), `start`, `center` or `end`. Across its parent, a box keeps a stated size, and otherwise takes no more room than there is. |
| `never_mirror` | In a right-to-left edition, this box moves to its mirrored place, but everything inside stays left to right. |

## Overflows
An overflow is anything that reaches into or past its `container`'s padding, on either `axis`. There's no `container` if the root is larger than the screen. `box` is the one responsible:

- A box that's too small for its own label, or its own wrapped lines, is responsible itself.
- So is a child whose stated size or minimum makes it stick out across its parent.
- If children don't fit end to end, it's the largest one whose size comes from its contents, or the largest of all if there's none. That rule is followed down until it reaches a label, a box of fixed size or, for height, a row that has wrapped.

## What's proved
- No box in a layout is smaller than its minimum, on either axis or in either direction.
- If two editions measure their labels alike, the right-to-left rectangles are the exact mirror image of the left-to-right ones, except that a box inside a marked one keeps its place in its parent.
- Boxes in a line never overlap, and if their limits let them fill it, they go from its first pixel to its last with just the gaps between. That each line is given the right boxes, limits and room is only tested.
- Each batch of a sweep lays out the version that the sweep holds, and leaves it holding that version. Handing the sweep from one batch to the next is only tested.

These start from a screen that has been read, and end before the reply is written as JSON. Arithmetic and indexes are checked at run time.

## What's only tested
- Rectangles and overflows agree with a slow, separate model, on random screens. The choice of the responsible box is tested on examples.
- Shares follow the weights, and one more pixel to share never costs a box a pixel.
- A sweep's spans cover exactly the widths where a preview overflows.
- The protocol, including uploads, deletions, previews and cancels in the middle of a sweep, several clients at once, and the largest screens.

Sweeping from 320 to 1,920 pixels took 0.07 s for 300 boxes, and 2.5 s for 10,000. A preview of 300 boxes took 1 to 2 ms while 200 clients were sweeping.
