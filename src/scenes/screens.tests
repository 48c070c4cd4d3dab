// The screens that scenes on several subjects use.
import /test/requests {
  SentBox, SentEdition, SentPadding, arabic, english, in_words, put, row, whole,
}

// A row with a logo of 40 pixels, and a title that shows the label "hello".
pub fn toolbar() -> SentBox {
  row("bar", [SentBox { id: "logo", width: 40 }, SentBox { id: "title", label: "hello" }])
}

pub fn put_toolbar(title_width: Int, screen: Str = "home") -> Text {
  put(toolbar(), [english([("hello", whole(title_width, 20))])], screen)
}

// The label "t" is measured whole in English. In Arabic it's five words by default, which are 240
// wide on one line, and need 140 on two lines and 90 on three.
pub fn bilingual(in_arabic: Text = in_words([50, 30, 40, 60, 20], 10, 20)) -> List<SentEdition> {
  [english([("t", whole(120, 20))]), arabic([("t", in_arabic)])]
}

// A box that shows that label.
pub fn text_box() -> SentBox { SentBox { id: "t", label: "t" } }

// A row with a paragraph that's capped at 400 pixels. Its ten words are 60 to 69 wide.
pub fn put_paragraph() -> Text {
  words = List.filled_by(10, i => SentBox { id: "w{i}", label: "w{i}" })
  paragraph = SentBox { id: "para", flow: "wrap", gap: 4, max_width: 400, children: words }
  put(row("row", [paragraph]), [english(List.filled_by(10, i => ("w{i}", whole(60 + i, 40))))])
}

// The replies to that request, and to a sweep from 320 to 500.
pub const paragraph_replies: List<Text> = [
  `{"type":"stored","screen":"home","version":1}`,
  `{"type":"started","sweep":1,"version":1}`,
  `{"type":"span","sweep":1,"from":320,"to":399,"box":"para","container":"row",`
    + `"axis":"horizontal","pixels":80}`,
  `{"type":"done","sweep":1,"version":1,"spans":1}`,
]

// A row with a card, which has 400 pixels of padding around a dot of 4.
pub fn put_card() -> Text {
  padding = SentPadding { start: 200, end: 200 }
  card = SentBox { ..row("card", [SentBox { id: "dot", width: 4 }]), padding }
  put(row("bar", [card]), [arabic([])])
}
