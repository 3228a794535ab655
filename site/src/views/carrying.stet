// Dragging a section onto another, which comes to the same as picking one and then the other.
import page
import extra/sortable/dragging
import ../art/sections { SectionShape, section_width }
import ../hand
import ../moves
import ../rules/horns { Charm, Section }

live drag = dragging.drag<Section>(
  on.lift: lift(value),
  on.follow: follow(),
  on.drop: let_go(),
  on.cancel: hand.put_down(),
)

pub live is_dragging = @drag.is_lifted

// A slow or unsteady press begins a drag too. So what was in hand is only set aside, until the
// pointer leaves the section that was pressed.
var set_aside: Section? = none

pub fn press(section: Section, event: PointerEvent) { @drag.begin(section, event.handle) }

fn hold(section: Section?) {
  hand.put_down()
  if section is some(wanted) { moves.pick(wanted) }
}

fn lift(section: Section) {
  @set_aside = hand.held
  hold(section)
  follow()
}

fn follow() {
  if hand.held is some(held) and not is_under_pointer(held) { @set_aside = none }
}

fn let_go() {
  held = hand.held else return
  if is_under_pointer(held) {
    // The browser's click comes next, and does the picking.
    hold(@set_aside)
    return
  }

  others = Charm.all.map(charm => Section { ..held, charm })
  if others.first_where(other => is_under_pointer(other)) is some(target) {
    moves.pick(target)
  } else {
    hand.put_down()
  }
}

// In a narrow window, the picture may be covering the section.
fn is_under_pointer(section: Section) -> Bool {
  has_pointer(".piece[aria-label='{section.name()}']") and not has_pointer(".scene")
}

fn has_pointer(selector: Str) -> Bool {
  box = page.rect(selector) else return false
  box.x <= @drag.pointer.x <= box.x + box.width and box.y <= @drag.pointer.y <= box.y + box.height
}

pub view Carried() {
  if @drag.is_lifted and hand.held is some(section) {
    <svg
      class="carried"
      viewBox="0 -26 {section_width} 52"
      aria-hidden="true"
      style.left="{@drag.pointer.x}px"
      style.top="{@drag.pointer.y}px"
    >
      <SectionShape section={section}/>
    </svg>
  }
}
