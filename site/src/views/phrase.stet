import ../explain/phrase { Term }

// Words with numbers among them. `number` draws each of those.
pub view Phrase<N: Copy + Equal + Owned>(terms: [Term<N>], number: view(N)) {
  for i, term in terms key i {
    match term {
      :words(words) => "{words}"
      :number(name) => number(name)
    }
  }
}
