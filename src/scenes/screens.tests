// The screens that scenes on several subjects use.
import /test/requests { SentBox, SentEdition, arabic, english, in_words, put, row, whole }

// A row with a logo of 40 pixels, and a title that shows the label "hello".
pub fn toolbar() -> SentBox {
  row("bar", [SentBox { id: "logo", width: 40 }, SentBox { id: "title", label: "hello" }])
}

pub fn put_toolbar(title_width: Int, screen: Str = "home") -> Text {
  put(toolbar(), [english([("hello", whole(title_width, 20))])], screen)
}

// The label "t" is measured whole in English. In Arabic it's five words by default, which are 240
// wide on one line, and need 140 on two lines and 90 on three.
pub fn bilingual(in_arabic: Text = in_words([50, 30, 40, 60, 20], 10, 20)) -> List<SentEdition> {
  [english([("t", whole(120, 20))]), arabic([("t", in_arabic)])]
}

// A box that shows that label.
pub fn text_box() -> SentBox { SentBox { id: "t", label: "t" } }
