// Says whether the fence will do its job, and offers to mend what's wrong.
import icons { Icon }
import ../rules/comparison
import ../rules/example
import ../rules/fence { Fence, Span }
import ../rules/fixes { Fix }
import ../rules/heights
import ../rules/pieces { Piece }
import ../rules/plan { Plan, corner_name }
import ../rules/problems { Problem }
import ../rules/sills
import ../rules/verdict { Verdict }
import ../state/workspace
import ../state/yards

pub view Checkup(built: Fence, found: [Problem]) {
  verdict = Verdict.on(built)

  <section class="checkup" aria-label="Checkup" tabindex="-1">
    <h2
      role="status"
      class.danger={verdict is :leaks(_)}
      class.warning={verdict == :unsure}
      class.success={verdict == :safe}
    >
      <Icon name={icons.dog}/>
      {headline(built, verdict)}
    </h2>
    if verdict == :no_fence {
      <p>"Click the lawn at each corner of the fence. You can type exact lengths afterward."</p>
    } else if not built.plan.is_measured() {
      <p>"Select each corner and type its ground height, measured from any level you like."</p>
    } else if found.is_empty() {
      <AllClear built={built} verdict={verdict}/>
    }
    if verdict is :leaks(_) { <Offers built={built}/> }
    <ul class="problems">
      for i, problem in found key i { <Finding built={built} problem={problem}/> }
    </ul>
    if verdict is :safe | :unsure { <Caveats built={built}/> }
    if not built.runs.is_empty() and not built.plan.is_closed {
      <p>"The line is open, so its two ends have to meet a wall or another fence."</p>
    }
    if built.plan == example.yard(built.plan.units) { <Welcome/> }
  </section>
}

view Offers(built: Fence) {
  <div class="offers">
    if fixes.would_boards_help(built) {
      <button class="small" on.click={workspace.change(it => it.settings.uses_boards = true)}>
        "Close gaps with gravel boards"
      </button>
    }
    if comparison.would_narrowing_help(workspace.outcomes, built.plan) {
      <button class="small" on.click={workspace.change(it => it.settings.narrows_bays = true)}>
        "Close gaps with narrower bays"
      </button>
    }
    if fixes.would_sills_help(built) {
      <button class="small" on.click={workspace.change(it => it.settings.uses_sills = true)}>
        "Close gaps with sills under gates"
      </button>
    }
  </div>
}

view AllClear(built: Fence, verdict: Verdict) {
  sentences = good_news(built.plan, verdict)

  if not sentences.is_empty() { <p>{sentences.join(" ")}</p> }
}

// Says where a gap could have been missed.
view Caveats(built: Fence) {
  (spots, corners) = (built.plan.spots, built.plan.corners)
  unused =
    List.filled_by(spots.size, i => i).filter(i => heights.site_in_ground(built, spots[i]) is none)
  guessed = List.filled_by(corners.size, i => i).filter(i => corners[i].height is none)

  <Caveat
    reason="Off the line, so not checked for gaps"
    names={unused.map(i => Piece.spot(i).name(built))}
  />
  <Caveat
    reason="Only estimated, so type a height to be sure"
    names={guessed.map(i => Piece.corner(i).name(built))}
  />
}

view Caveat(reason: Str, names: [Text]) {
  if not names.is_empty() { <p class="caveat">"{reason}: {names.join(", ")}."</p> }
}

view Welcome() {
  <p class="welcome">
    "This yard is an example. Draw your own in "
    <button class="link" on.click={yards.start(Plan.empty(:metric))}>"meters"</button>
    " or in "
    <button class="link" on.click={yards.start(Plan.empty(:imperial))}>"feet"</button>
    "."
  </p>
}

view Finding(built: Fence, problem: Problem) {
  fix = fixes.fix_for(built, problem)

  <li class.doubt={problem is :doubt(_)}>
    <button class="plain" on.click={workspace.select(culprit(built, problem))}>
      <strong>{title(built, problem)}</strong>
    </button>
    <small>{detail(built, problem)}</small>
    if fix is some(offered) {
      <button class="small" on.click={workspace.change(it => it = fixes.fixed(built, offered))}>
        {label(built, offered)}
      </button>
    }
  </li>
}

fn culprit(built: Fence, problem: Problem) -> Piece {
  match problem {
    :gap(span) | :jammed_gate(span, _) => pieces.of_span(built, span)
    :post_in_roots(post) | :crowded_post(post) => pieces.of_post(built, post)
    :doubt(doubt) => :spot(doubt.spot)
  }
}

fn headline(built: Fence, verdict: Verdict) -> Text {
  name = built.plan.settings.dog_name.trim()
  dog = if name.is_empty() { "Your dog" } else { name }
  match verdict {
    :no_fence => "Draw the fence line"
    :leaks(places) => "{dog} could slip under in {places.with_noun("place")}"
    :flat_so_far => "The yard is flat so far"
    :unsure => "Measure more to be sure"
    :safe => "{dog} can't slip under"
  }
}

fn good_news(draft: Plan, verdict: Verdict) -> List<Text> {
  var news = List<Text>()
  if verdict == :safe {
    news.push("No gap is over {draft.units.short(draft.settings.safe_gap)}.")
  }

  if not draft.gates.is_empty() {
    news.push("Every gate swings clear, going by these heights.")
  }

  if not draft.trees.is_empty() { news.push("Every hole misses the roots.") }
  news
}

fn title(built: Fence, problem: Problem) -> Text {
  match problem {
    :gap(index) => {
      span = built.spans[index]
      kind = if span.opening.is_gate { "gate" } else { "panel" }
      "{built.plan.units.short(span.level.gap())} gap under {kind} {built.span_name(index)}"
    }
    :jammed_gate(index, jam) => "Gate {built.span_name(index)} jams at {jam.degrees}°"
    :post_in_roots(index) => "Post {built.post_name(index)} is in tree roots"
    :crowded_post(index) => "Post {built.post_name(index)} is too near another run"
    :doubt(doubt) => {
      height = Piece.spot(doubt.spot).name(built)
      "{height} may mean a gap under run {built.plan.run_name(doubt.run)}"
    }
  }
}

fn detail(built: Fence, problem: Problem) -> Text {
  system = built.plan.units
  match problem {
    :gap(index) if built.spans[index].opening.is_gate => gate_advice(built.plan, built.spans[index])
    :gap(_) if built.plan.settings.uses_boards =>
      "It's too deep for gravel boards, which would end below the foot of a post."
    :gap(_) => "Up to {system.short(built.plan.settings.safe_gap)} is safe."
    :jammed_gate(_, jam) => match jam.obstacle {
      :ground(rise) => "The ground in its way is {system.short(rise)} too high."
      :run(run) => "{Piece.run(run).name(built)} is in its way."
      :tree(tree) => "The trunk of {Piece.tree(tree).name(built)} is in its way."
    }
    :post_in_roots(index) if built.is_free(index) =>
      "No panel can bridge them. Dig by hand, or move the line."
    :post_in_roots(_) => "It stays where you put it. Move it, or dig by hand."
    :crowded_post(_) => "Move it away from the corner, or make the corner less sharp."
    :doubt(doubt) =>
      "Measure the ground on the line, {system.long(doubt.mark)} from {corner_name(doubt.run)}."
  }
}

fn gate_advice(draft: Plan, span: Span) -> Text {
  advice = "Move it to flatter ground, or make it narrower."
  if not draft.settings.uses_sills { return advice }
  var reasons = List<Text>()
  if draft.settings.clearance > draft.settings.safe_gap {
    clearance = draft.units.short(draft.settings.clearance)
    reasons.push("A sill would leave the {clearance} ground clearance, which is itself unsafe.")
  }

  if sills.is_too_deep(draft, span) {
    reasons.push("It's too deep for a sill, which has two timbers at most. {advice}")
  }

  reasons.join(" ")
}

fn label(built: Fence, fix: Fix) -> Str {
  match fix {
    :halve_bay(_) => "Add a post"
    :rehang(index, gate) if gate.hinge == built.plan.gates[index].hinge => "Flip swing"
    :rehang(index, gate) if gate.swing == built.plan.gates[index].swing => "Swap hinge"
    :rehang(_, _) => "Flip and swap"
  }
}
