// Dragging a section onto another, which comes to the same as picking one and then the other.
import page
import extra/sortable/dragging
import ../art/sections { SectionShape, section_width }
import ../game
import ../rules/horns { Charm, Section }

live drag = dragging.drag<Section>(
  on.lift: lift(value),
  on.follow: {},
  on.drop: let_go(),
  on.cancel: game.put_down(),
)

pub live is_dragging = @drag.is_lifted

pub fn press(section: Section, event: PointerEvent) { @drag.begin(section, event.handle) }

fn lift(section: Section) {
  game.put_down()
  game.pick(section)
}

fn let_go() {
  held = game.held else return
  others = Charm.all.map(charm => Section { ..held, charm })
  if others.first_where(other => is_under_pointer(other)) is some(target) {
    game.pick(target)
  } else {
    game.put_down()
  }
}

fn is_under_pointer(section: Section) -> Bool {
  box = page.rect(".piece[aria-label='{section.name()}']") else return false
  box.x <= @drag.pointer.x <= box.x + box.width and box.y <= @drag.pointer.y <= box.y + box.height
}

pub view Carried() {
  if @drag.is_lifted and game.held is some(section) {
    <svg
      class="carried"
      viewBox="0 -26 {section_width} 52"
      aria-hidden="true"
      style.left="{@drag.pointer.x}px"
      style.top="{@drag.pointer.y}px"
    >
      <SectionShape section={section}/>
    </svg>
  }
}
