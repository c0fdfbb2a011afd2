// A switch for each split that the engineer may make, and the reason for each that's refused.
import icons { Icon }
import ../desk
import ../splitting/breakdown { Split }
import ../splitting/forks { Hold, Kind }
import ../splitting/pieces { Doubt }

pub view Splits(splits: [Split]) {
  for i, split in splits key i {
    if split.outcome is :held(hold) {
      <p class="held">
        <Icon name={icons.link}/><span><b>"Kept together. "</b>{reason_to_hold(hold)}</span>
      </p>
    } else {
      <SplitSwitch split={split}/>
    }
  }
}

view SplitSwitch(split: Split) {
  title = "{verb_for(split.kind)} {split.branches.size.with_noun(noun_for(split.kind), "{noun_for(split.kind)}s")}"

  <label class="proposal" class.in-doubt={split.doubt is not none}>
    <input
      type="checkbox"
      role="switch"
      aria-label="{title}: {split.branches.join(" / ")}"
      checked={split.outcome == :made}
      on.change={desk.choose(split, checked)}
    />
    <span>
      <b>{title}</b>
      if split.kind != :list {
        for n, branch in split.branches key n { " " <span class="branch">{branch}</span> }
      }
      if not split.shared_ending.is_empty() {
        <small>"Each also gets “{split.shared_ending}”."</small>
      }
      if split.doubt is some(doubt) {
        <small class="doubt">"Your call. {reason_to_doubt(doubt)}"</small>
      }
    </span>
  </label>
}

fn verb_for(kind: Kind) -> Str {
  if kind == :list { "Expand over" } else { "Split" }
}

table noun_for(kind: Kind) -> Str {
  :list     => "item"
  :clauses  => "clause"
  :verbs    => "action"
  :objects  => "object"
  :subjects => "subject"
}

table reason_to_hold(hold: Hold) -> Str {
  :alternatives => "It offers alternatives, and a split could turn a choice into several duties."
  :negation     => "It rules something out, and a split could change just what that is."
  :condition    => "A split could leave a duty without all of its condition."
  :timing       => "A split could leave a duty without its deadline or its period."
  :subject      => "A split could leave a duty without its subject."
  :phrase       => "It isn’t clear where one of its phrases ends."
  :tangled      => "There’s no clean place to cut it."
}

table reason_to_doubt(doubt: Doubt) -> Str {
  :ambiguous => "The “and” may be joining something smaller."
  :together  => "These may only make sense together."
  :order     => "The order matters, and separate tests wouldn’t check it."
  :pronoun   => "A later part refers back to an earlier one."
  :reach     => "The shared words may belong to just one part."
  :amount    => "The closing limit may be meant for every part, and a split leaves it with the last."
  :subject   => "It isn’t clear whether a later clause has a subject of its own."
  :contents  => "The “and” may be joining what one object contains, and not two objects."
  :closing   => "The “on” or “at” may be about every part, and a split leaves it with the last."
  :choice    => "The “or” in the last item may make alternatives of them all."
}
