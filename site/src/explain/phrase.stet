// Words or signs with numbers among them. A number is left as its name, an N, so that the page can
// let her select it. That's a Figure, unless the phrase draws on several workings.
pub type Term<N> = words(Text) | number(N)

// The phrase as plain text. The view Phrase draws one on the page.
pub fn spelled<N>(terms: [Term<N>], print: fn(N) -> Text) -> Text {
  var text = ""
  for term in terms {
    match term {
      :words(words) => text += words
      :number(name) => text += print(name)
    }
  }

  text
}
