// Dragging a bulb to another plot, or to the shelf.
import page
import extra/sortable/dragging
import ../paint/bulb as bulb_paint
import ../play
import ../rules/beds { Plot }

pub type Spot = shelf | plot(Plot)

pub var carried: Int? = none
pub var aim: Spot? = none

live drag = dragging.drag<Int>(
  on.lift: pick_up(value),
  on.follow: @aim = spot_under_pointer(),
  on.drop: put_down(),
  on.cancel: let_go(),
)

pub fn press(id: Int, event: PointerEvent) {
  if not play.is_spring { @drag.begin(id, event.handle) }
}

fn pick_up(id: Int) { (@carried, @aim) = (id, spot_under_pointer()) }

fn put_down() {
  if @carried is some(id) and spot_under_pointer() is some(spot) {
    to = if spot is :plot(plot) { some(plot) } else { none }
    if play.current.garden.tulips.get(id)?.plot != to { play.move(id, to) }
  }

  let_go()
}

fn let_go() { (@carried, @aim) = (none, none) }

task let_go_on_escape {
  run while @carried is not none

  await Window.wait_for_key("Escape")
  @drag.stop()
  let_go()
}

fn spot_under_pointer() -> Spot? {
  // On a narrow screen the card lies over some of the places.
  if is_under_pointer("#card") { return none }
  if is_under_pointer(".shelf") { return :shelf }
  for plot in 0..beds.plot_count {
    if is_under_pointer("#plot-{plot}") { return :plot(plot) }
  }

  none
}

fn is_under_pointer(selector: Str) -> Bool {
  box = page.rect(selector) else return false
  0.0 <= @drag.pointer.x - box.x < box.width and 0.0 <= @drag.pointer.y - box.y < box.height
}

pub view BulbInHand() {
  if @carried is some(id) and play.current.garden.tulips.get(id) is some(tulip) {
    <div class="in-hand" style.left="{@drag.pointer.x}px" style.top="{@drag.pointer.y}px">
      <bulb_paint.Drawing bulb={tulip.bulb}/>
    </div>
  }
}
