// Proposes to cut between clauses that each have a binding word: "shall log and shall halt".
import ../reading/lexicon
import ../reading/span { Span }
import ../reading/words { lower_at }
import ./endings
import ./pieces { Doubt, Piece, Proposal }
import ./subjects

pub data Cut { joint: Span, has_new_subject: Bool, doubt: Doubt? = none }

pub fn propose(piece: Piece) -> Proposal? {
  (start, bindings) = find_bindings(piece)
  if bindings.size < 2 { return none }
  var cuts = List<Cut>()
  for n in 1..bindings.size {
    cuts.push(try cut_between(piece, bindings[n - 1], bindings[n]))
  }

  // Subjects are parted first, so that each later "shall" inherits the right one.
  var head = bindings[0]
  if cuts.any(cut => cut.has_new_subject) {
    cuts.retain(cut => cut.has_new_subject)
    head = shared_opening(piece, start, bindings[0], cuts)
  }

  proposal = endings.propose(piece, :clauses, head, cuts.map(cut => cut.joint))
  doubt = cuts.filter_map(cut => cut.doubt).first() else return proposal
  Proposal { ..proposal, doubt }
}

// Where the first clause starts, and where each clause's binding words do.
fn find_bindings(piece: Piece) -> (Int, List<Int>) {
  found = binding_starts(piece)
  own = found.filter(at => at >= piece.own.from)
  inherited = found.last_where(at => at < piece.own.from) else return (0, own)
  if own.first() is some(first) and cut_between(piece, inherited, first) is not none {
    return (0, [inherited].list() + own)
  }

  (Int(piece.own.from), own)
}

pub fn binding_starts(piece: Piece) -> List<Int> {
  all = piece.words
  piece.exposed(0, piece.own.to)
    .filter(at => all[at].role == :binding)
    .map(at => if all[at].lower == "required" { max(at - 1, 0) } else { at })
}

// "If hot, A shall run; if cold, B shall" may or may not mean "if hot and cold". Then the opening
// is left in the first branch, for `forks.divide` to refuse.
fn shared_opening(piece: Piece, start: Int, binding: Int, cuts: [Cut]) -> Int {
  has_rival = cuts.any(cut => piece.words[cut.joint.to].is_condition())
  if has_rival { start } else { piece.subject_start(start, binding) }
}

// Where the subject of a later binding word starts, if it has its own.
pub fn new_subject(piece: Piece, previous: Int, binding: Int) -> Int? {
  cut = try cut_between(piece, previous, binding)
  if cut.has_new_subject { cut.joint.to } else { none }
}

pub fn cut_between(piece: Piece, previous: Int, binding: Int) -> Cut? {
  joints = piece.joints(previous + 1, binding)
  if joints.first_where(joint => leads_straight_to(piece, joint, binding)) is some(joint) {
    doubt = if subjects.lacks_commas(piece, joint, binding) { some(Doubt.subject) } else { none }
    return Cut { joint: piece.without_opening_comma(joint), has_new_subject: false, doubt }
  }

  if lower_at(piece.words, binding - 1) is "which" | "that" | "who" { return none }
  end = closed_condition(piece, joints, binding) else binding
  links = joints.filter(joint => piece.is_link(joint) and joint.to <= end)
  after_comma = links.find_last_where(joint => piece.words[joint.from].role == :separator)
  var doubt: Doubt? = none
  for n in (after_comma else 0)..links.size {
    joint = links[n]
    if not subjects.leads_to_phrase(piece, joint, binding) { continue }
    doubt = :subject
    if subjects.goes_on_with_earlier(piece, previous, links, n, binding) { continue }
    return Cut { joint, has_new_subject: not subjects.lacks_subject(piece, joint, binding), doubt }
  }

  if after_comma is some(n) { return Cut { joint: links[n], has_new_subject: true, doubt } }
  if links.size > 1 { doubt = :ambiguous }

  // In "shall halt and the fan and the pump shall", there's no object for "the fan" to follow.
  is_all_subject = links.first()?.from == previous + 2
    and links.all(link => lexicon.is_article(lower_at(piece.words, link.to)))
  joint = if is_all_subject { links[0] } else { try links.last() }
  Cut { joint, has_new_subject: true, doubt }
}

// Where a condition between commas starts, if it ends at the binding word. No clause starts inside
// it, as in "the outputs, when disabled and idle, shall".
fn closed_condition(piece: Piece, joints: [Span], binding: Int) -> Int? {
  [.., opening, closing] = joints.filter(joint => piece.has(joint, ",")) else return none
  is_closed = closing.to == binding and not piece.is_link(opening) and not piece.is_link(closing)
  if is_closed and piece.words[opening.to].role == :condition { opening.to } else { none }
}

// Whether no subject comes between, as in "and shall" or "and, if idle, shall".
fn leads_straight_to(piece: Piece, joint: Span, binding: Int) -> Bool {
  rest = piece.words[joint.to..binding]
  if rest.all(word => lexicon.is_adverb(word.lower)) {
    return piece.is_link(joint)
      or piece.joints(0, joint.from).all(other => not piece.is_link(other))
  }

  is_condition =
    rest[0].role == :condition and rest.find_where(word => word.lower == ",") == rest.size - 1
  is_opener = rest.any(word => word.is_in_opener)
    and rest.all(word => word.is_in_opener or lexicon.is_adverb(word.lower) or word.lower == ",")
  piece.is_link(joint) and (is_condition or is_opener)
}
