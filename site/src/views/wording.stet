import ../rules/pieces

// A text exactly as it's exported. The marks on it are only styles.
pub view Wording(text: Str) {
  <div class="wording" dir="auto"><Pieces text={text}/></div>
}

view Pieces(text: Str, is_in_placeholder: Bool = false) {
  for i, piece in pieces.split(text, is_in_placeholder: is_in_placeholder) key i {
    match piece.kind {
      :plain => "{piece.text}"
      // A <bdi> keeps a Latin name from setting the direction of an Arabic sentence.
      :placeholder => <bdi class="placeholder">
        <Pieces text={piece.text} is_in_placeholder={true}/>
      </bdi>
      :odd_space => <span class="odd-space">{piece.text}</span>
    }
  }
}
