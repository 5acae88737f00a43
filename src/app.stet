// The state of the editor, and what the designer can do to it. There's no screen or file here.
import ./design { Design, Part, Target }
import ./geometry { Point, Spot, worksheet_reach }
import ./plan { Plan }

// How far an arrow key moves the cursor.
pub table Step | microns: Int {
  medium       | 500
  fine         | 100
  coarse       | 2000
}

// Each level doubles the size. At 0 the whole pendant is in view.
pub type Zoom = Int where 0 <= it <= 4

pub type App {
  pub readonly design: Design,
  pub readonly plan: Frozen<Plan>,
  pub readonly selected: Target = :outline,
  pub readonly cursor: Spot = Point { x: 0, y: 0 },
  pub step: Step = :medium,
  pub zoom: Zoom = 0,
  // What the designer is told about her last key.
  pub notice: Text = "",
}

pub fn App.new(take design: Design, take plan: Plan) -> App {
  App { design, plan: Frozen.of(plan) }
}

pub fn App.selected_part(self) -> Part? {
  if @selected is :part(index) { @design.parts[index] } else { none }
}

// The cursor stops at the center line and at the edges of the worksheet.
pub fn App.move_cursor(edit self, right: Int, down: Int) {
  x = (@cursor.x + right * @step.microns).clamp(0, worksheet_reach)
  y = (@cursor.y + down * @step.microns).clamp(-worksheet_reach, worksheet_reach)
  @cursor = Point { x, y }
}

// Goes round the outline and the parts, and takes the cursor to the first point of each.
pub fn App.select_next(edit self, direction: Int) {
  @selected = Target.at((@selected.position() + direction).floor_mod(@design.parts.size + 1))
  if @design.knots(@selected).first() is some(knot) { @cursor = knot.at }
}
