// The terms in which the claims about breaks are stated. None of this is compiled.
part of kinsoku

// A break before pieces[at] would part closing punctuation from the text before it.
pub spec fn is_closing_at(pieces: [Piece], at: Int) -> Bool {
  0 < at < pieces.size
    and not pieces[at - 1].text.is_empty()
    and class_of(pieces[at].first) == :closing
}
