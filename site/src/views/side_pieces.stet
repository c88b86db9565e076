// The posts, panels, gates and warnings of the side view.
import ../drawing/svg
import ../drawing/unrolled { DrawnPost, Sheet }
import ../rules/boards
import ../rules/fence { Fence, Span }
import ../rules/pieces
import ../rules/problems { Problem }
import ../rules/sills
import ./handle { Handle }

pub view SideSpan(built: Fence, sheet: Sheet, index: Int) {
  span = built.spans[index]
  left = sheet.x(span.run, span.opening.from + built.plan.settings.post_width / 2)
  width = F64(span.opening.width) * sheet.across
  (top, bottom) = (sheet.y(span.level.top), sheet.y(span.level.bottom))
  label = built.plan.units.long(span.opening.width)

  <polygon
    class="daylight"
    class.unsafe={problems.lets_dog_out(built, index)}
    class.boarded={boards.boards_under(built, index) > 0}
    points={svg.points(sheet.gap(built, span))}
  />
  for layer in 0..sills.timbers_under(built.plan, span) {
    height = sills.timber_height(built.plan)
    y = sheet.y(sills.top(built.plan, span) - layer * height)
    <rect class="sill" x={left} y={y} width={width} height={F64(height) * sheet.up}/>
  }
  <Handle
    built={built}
    piece={pieces.of_span(built, index)}
    class={if span.opening.is_gate { "gate" } else { "panel" }}
  >
    <rect x={left} y={top} width={width} height={bottom - top}/>
    if span.gate is some(gate) {
      // A gate's brace rises from its lower hinge.
      is_hinged_left = built.plan.gates[gate].hinge == :first_post
      (hinge, latch) = if is_hinged_left { (left, left + width) } else { (left + width, left) }
      <line class="brace" x1={hinge} y1={bottom} x2={latch} y2={top}/>
    } else if width > 6.0 * F64(label.char_count()) {
      <text x={left + width / 2.0} y={top + 16.0}>{label}</text>
    }
  </Handle>
}

pub view SidePost(built: Fence, sheet: Sheet, drawn: DrawnPost, is_named: Bool) {
  post = built.posts[drawn.index]
  x = sheet.x(drawn.site.run, drawn.site.mark)
  width = max(F64(built.plan.settings.post_width) * sheet.across, 3.0)
  hole = F64(built.plan.settings.hole_width) * sheet.across
  (top, ground, foot) =
    (sheet.y(post.upright.top), sheet.y(post.upright.ground), sheet.y(post.upright.foot))

  <Handle
    built={built}
    piece={pieces.of_post(built, drawn.index)}
    class="post"
    class.corner={built.corner_at(post) is not none}
    class.in-roots={built.is_in_roots(post)}
  >
    <rect class="concrete" x={x - hole / 2.0} y={ground} width={hole} height={foot - ground}/>
    <rect class="timber" x={x - width / 2.0} y={top} width={width} height={foot - top}/>
    if built.pin_at(post) is not none { <circle class="pin-head" cx={x} cy={top - 4.0} r="4"/> }
    if is_named {
      <text x={x} y={foot + 13.0}>{built.post_name(drawn.index)}</text>
    }
  </Handle>
}

pub view Warning(built: Fence, sheet: Sheet, problem: Problem) {
  match problem {
    :gap(index) => {
      span = built.spans[index]
      if not sheet.runs.has(span.run) { return }
      middle = (span.opening.from + span.opening.to) / 2
      (x, y) = (sheet.x(span.run, middle), sheet.y(built.runs[span.run].ground.height_at(middle)))
      text = built.plan.units.short(span.level.gap())
      if has_room_for_dog(sheet, span) {
        <Dog x={x} y={y} faces_right={span.level.lowest.mark >= middle}/>
        <Flag x={x} y={y + 17.0} text={text}/>
      } else {
        above = sheet.y(span.level.bottom) - flag_width(text) / 2.0 - 3.0
        <g transform="rotate(-90 {x} {above})"><Flag x={x} y={above} text={text}/></g>
      }
    }
    :jammed_gate(index, _) => {
      span = built.spans[index]
      if not sheet.runs.has(span.run) { return }
      x = sheet.x(span.run, (span.opening.from + span.opening.to) / 2)
      drop = if has_room_for_dog(sheet, span) { 14.0 } else { -10.0 }
      <Flag x={x} y={sheet.y(span.level.top) + drop} text="Jams"/>
    }
    :post_in_roots(_) | :crowded_post(_) | :doubt(_) => {}
  }
}

// With less room, a gap's flag stands on end in its bay, so as not to cover its neighbors'.
fn has_room_for_dog(sheet: Sheet, span: Span) -> Bool {
  F64(span.opening.to - span.opening.from) * sheet.across >= 46.0
}

fn flag_width(text: Str) -> F64 { 6.4 * F64(text.char_count()) + 8.0 }

view Flag(x: F64, y: F64, text: Str) {
  width = flag_width(text)

  <g class="flag">
    <rect x={x - width / 2.0} y={y - 8.0} width={width} height="16" rx="8"/>
    <text x={x} y={y + 3.5}>{text}</text>
  </g>
}

// A dog with its nose to the gap.
view Dog(x: F64, y: F64, faces_right: Bool) {
  <g class="dog" transform="translate({x} {y}) scale({if faces_right { 1 } else { -1 }} 1)">
    <path d="M-12-18Q-16-22-14-28Q-20-23-15-14L-15 0H-10L-9-8Q-4-6 1-7L2 0H7L6-8L9-7L16-2Q20-2 19-5L15-10Q14-16 8-15Q-2-19-12-18Z"/>
    <path class="patch" d="M8-15Q13-15 11-7Q6-8 8-15ZM-9-18Q-3-18 1-17Q0-11-5-11Q-9-12-9-18Z"/>
    <circle class="nose" cx="18.5" cy="-4" r="1.5"/>
    <circle class="nose" cx="13.3" cy="-9.7" r="0.8"/>
  </g>
}
