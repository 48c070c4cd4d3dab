// The screens that scenes on several subjects use.
import /test/requests { SentBox, english, put, row, whole }

// A row with a logo of 40 pixels, and a title that shows the label "hello".
pub fn toolbar() -> SentBox {
  row("bar", [SentBox { id: "logo", width: 40 }, SentBox { id: "title", label: "hello" }])
}

pub fn put_toolbar(title_width: Int, screen: Str = "home") -> Text {
  put(toolbar(), [english([("hello", whole(title_width, 20))])], screen)
}
