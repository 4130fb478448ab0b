// Shows text in which an ending, such as "-ac", never breaks at its hyphen.
pub view Unbroken(text: Str) {
  <span>
    for i, word in text.split(' ').list() key i {
      if i > 0 { " " }
      if word.starts_with("-") { <span class="ending">{word}</span> } else { {word} }
    }
  </span>
}
