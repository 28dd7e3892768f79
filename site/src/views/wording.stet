import ../rules/pieces

// The grid colors placeholders, and tints what's hard to see. A merge's preview keeps its color for
// the words that differ, so it labels such characters instead.
pub type Marking = colors | labels

// A text exactly as it's exported. The marks on it are only styles.
pub view Wording(text: Str) {
  <div class="wording" dir="auto"><MarkedText text={text} marking={:colors}/></div>
}

pub view MarkedText(text: Str, marking: Marking, is_in_placeholder: Bool = false) {
  for i, piece in pieces.split(text, is_in_placeholder: is_in_placeholder) key i {
    match piece.kind {
      :plain => "{piece.text}"
      // A <bdi> keeps a Latin name from setting the direction of an Arabic sentence.
      :placeholder => <bdi class.placeholder={marking == :colors}>
        <MarkedText text={piece.text} marking={marking} is_in_placeholder={true}/>
      </bdi>
      :hard_to_see => if marking == :colors {
        <span class="tinted">{piece.text}</span>
      } else if piece.label() is some(label) {
        <span class="labeled" data-label={label}>{piece.text}</span>
      } else {
        "{piece.text}"
      }
    }
  }
}
