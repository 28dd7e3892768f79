import ../rules/pieces

// A text exactly as it's exported. The marks on it are only styles.
pub view Wording(text: Str) {
  <div class="wording" dir="auto">
    for i, piece in pieces.split(text) key i {
      match piece.kind {
        :plain => "{piece.text}"
        // A <bdi> keeps a Latin name from setting the direction of an Arabic sentence.
        :placeholder => <bdi class="placeholder">{piece.text}</bdi>
        :odd_space => <span class="odd-space">{piece.text}</span>
      }
    }
  </div>
}
