// The state of the editor, and what the designer can do to it. There's no screen or file here.
import ./arrange { arrange, is_arranged }
import ./choices
import ./curve { Knot }
import ./design { Cluster, Design, Form, Part, Row, Target }
import ./geometry { Point, Spot, worksheet_reach }
import ./gold { Alloy, Plate, Thickness }
import ./layout { Margin }
import ./plan { Plan }
import ./quote_text { Pricing }
import ./reshape
import ./shapes { Shape }
import ./spares { SparePercent }
import ./stock { Mm, Stock }

pub const needs_outline = "Draw the outline first: press o, or O for a ready-made one."
const needs_rates = "Rates are needed for a quote. Start the program with --rates FILE."
const no_points = "What's selected has no points to move."
const no_curve = "Select the outline or a row with Tab first."

// How far an arrow key moves the cursor.
pub table Step | microns: Int {
  medium       | 500
  fine         | 100
  coarse       | 2000
}

// Each level doubles the size. At 0 the whole pendant is in view.
pub type Zoom = Int where 0 <= it <= 4

// A curve that's being drawn, and isn't in the design yet.
pub data Sketch { purpose: Purpose, knots: List<Knot> = [] }
pub type Purpose = outline | row

// A point of the selection that's following the cursor, the halos that go with it, and the design
// before it was picked up.
pub data Grip { index: Size, halos: List<Size>, before: Design }

pub type Dialog = help | stock | quote

pub type Mode = choosing | drawing(Sketch) | moving(Grip) | reading(Dialog)

pub type App {
  pub readonly design: Design,
  pub readonly plan: Frozen<Plan>,
  pub readonly pricing: Pricing?,
  pub readonly spares: SparePercent,
  pub readonly selected: Target = :outline,
  pub readonly cursor: Spot = Point { x: 0, y: 0 },
  pub readonly mode: Mode = :choosing,
  past: List<Frozen<Design>> = [],
  future: List<Frozen<Design>> = [],
  pub step: Step = :medium,
  pub zoom: Zoom = 0,
  // What the designer is told about her last key.
  pub notice: Text = "",
  // Stays on the screen until a save has worked.
  pub save_problem: Text = "",
}
  // The stones that are shown and printed are those of the latest design.
  claim is_arranged(@design, @plan.value)
  // No key changes the stock.
  claim every method { @plan.layout.stock == old @plan.layout.stock }

pub fn App.new(
  take design: Design,
  take plan: Plan,
  take pricing: Pricing?,
  spares: SparePercent,
) -> App {
  proved require is_arranged(design, plan)

  App { design, plan: Frozen.of(plan), pricing, spares }
}

// The cursor stops at the center line, at the edges of the worksheet, and where the point that it's
// carrying would put a flaw in the outline.
pub fn App.move_cursor(edit self, right: Int, down: Int) {
  x = (@cursor.x + right * @step.microns).clamp(0, worksheet_reach)
  y = (@cursor.y + down * @step.microns).clamp(-worksheet_reach, worksheet_reach)
  to = Point { x, y }
  if @mode is :moving(grip) {
    if not @show(reshape.moved(grip.before, @selected, grip.index, grip.halos, to)) { return }
  }

  @cursor = to
}

// Goes round the outline and the parts, and takes the cursor to the first point of each.
pub fn App.select_next(edit self, direction: Int) {
  @selected = Target.at((@selected.position() + direction).floor_mod(@design.parts.size + 1))
  if @design.knots(@selected).first() is some(knot) { @cursor = knot.at }
}

// The one way in which the design changes, so that its stones are always arranged afresh. A design
// whose outline has a flaw is refused, with a notice.
fn App.show(edit self, take design: Design) -> Bool {
  plan = arrange(design, @plan.layout.stock) catch flaw {
    @notice = flaw.message
    return false
  }

  if @selected.position() > design.parts.size { @selected = Target.at(design.parts.size) }
  (@design, @plan) = (design, Frozen.of(plan))
  true
}

// Makes a change that can be undone, and returns false if it's refused.
fn App.change(edit self, take design: Design) -> Bool {
  before = copy @design
  if design == before { return true }
  if not @show(design) { return false }
  @remember(before)
  true
}

fn App.remember(edit self, take before: Design) {
  @past.push(Frozen.of(before))
  @future.clear()
}

pub fn App.undo(edit self) {
  earlier = @past.pop() else return @notice.add("There's nothing to undo.")
  @future.push(Frozen.of(@design))
  _ = @show(earlier.value)
}

pub fn App.redo(edit self) {
  later = @future.pop() else return @notice.add("There's nothing to redo.")
  @past.push(Frozen.of(@design))
  _ = @show(later.value)
}

pub fn App.next_shape(edit self) {
  current = Shape.all.find_where(shape => shape.knots() == @design.outline)
  shape = Shape.all[if current is some(index) { (index + 1) % Shape.all.size } else { 0 }]
  _ = @change(Design { ..@design, outline: shape.knots() })
  @selected = :outline
  @notice = "The outline is now the {shape.name}. Press O for another, or u to undo."
}

pub fn App.start_outline(edit self) { @mode = :drawing(Sketch { purpose: :outline }) }

// A row starts at the cursor.
pub fn App.start_row(edit self) {
  if @design.outline.is_empty() { return @notice.add(needs_outline) }
  @mode = :drawing(Sketch { purpose: :row, knots: [Knot { at: @cursor }] })
}

// Marking the same place again only changes whether it's a corner.
pub fn App.mark_point(edit self, is_corner: Bool) {
  :drawing(sketch) = @mode else return
  var knots = copy sketch.knots
  if knots.last()?.at == @cursor { _ = knots.pop() }
  knots.push(Knot { at: @cursor, is_corner })
  @mode = :drawing(Sketch { ..sketch, knots })
}

pub fn App.unmark_point(edit self) {
  if edit @mode is :drawing(sketch) { _ = sketch.knots.pop() }
}

// The curve as it's shown, which runs on to the cursor.
pub fn Sketch.reaching(self, cursor: Spot) -> List<Knot> {
  if @knots.last()?.at == cursor { @knots } else { @knots + [Knot { at: cursor }] }
}

// If the curve is refused, the drawing goes on.
pub fn App.finish_drawing(edit self) {
  :drawing(sketch) = @mode else return
  knots = sketch.reaching(@cursor)
  match sketch.purpose {
    :outline => {
      if not @change(Design { ..@design, outline: knots }) { return }
      @selected = :outline
    }
    :row => {
      if knots.size < 2 {
        return @notice.add("A row needs two points. Move the cursor to its other end.")
      }

      @add(:row(Row { knots, taper: :even }))
    }
  }

  @mode = :choosing
}

pub fn App.open_dialog(edit self, dialog: Dialog) { @mode = :reading(dialog) }

pub fn App.open_quote(edit self) {
  if @pricing is none { return @notice.add(needs_rates) }
  if @design.outline.is_empty() { return @notice.add(needs_outline) }
  @open_dialog(:quote)
}

pub fn App.cancel(edit self) {
  if @mode is :moving(grip) {
    @cursor = grip.before.knots(@selected)[grip.index].at
    _ = @show(grip.before)
  }

  @mode = :choosing
}

pub fn App.add(edit self, take form: Form) {
  if @design.outline.is_empty() { return @notice.add(needs_outline) }
  part =
    choices.new_part(form, @plan.layout) else return @notice.add("There are no stones in stock.")
  _ = @change(Design { ..@design, parts: @design.parts + [part] })
  @selected = :part(@design.parts.size - 1)
}

// On a stone, even a missing one, it goes exactly on that stone's center.
pub fn App.add_cluster(edit self) {
  center = @plan.layout.place_at(@cursor)?.center else @cursor
  @add(:cluster(Cluster { center, rings: 1 }))
}

pub fn App.remove_part(edit self) {
  :part(index) = @selected else return @notice.add("Select a part with Tab first.")
  var design = copy @design
  design.parts.remove(index)
  _ = @change(design)
}

// If `adjusted` returns none, the designer is told `refusal`.
pub fn App.adjust_part(edit self, refusal: Str, adjusted: fn(Part, Stock) -> Part?) {
  :part(index) = @selected else return @notice.add("Select a part with Tab first.")
  var design = copy @design
  design.parts[index] =
    adjusted(@design.parts[index], @plan.layout.stock) else return @notice.add(refusal)
  _ = @change(design)
}

pub fn App.add_to_margin(edit self, amount: Mm) {
  margin =
    Margin.of(@design.margin + amount) else return @notice.add("The margin is from 0.05 to 5 mm.")
  _ = @change(Design { ..@design, margin })
}

pub fn App.add_to_thickness(edit self, amount: Mm) {
  thickness = Thickness.of(@design.plate.thickness + amount)
    else return @notice.add("The plate is from 0.3 to 10 mm thick.")
  _ = @change(Design { ..@design, plate: Plate { ..@design.plate, thickness } })
}

pub fn App.next_alloy(edit self) {
  alloy = Alloy.all[(Int(@design.plate.alloy) + 1) % Alloy.all.size]
  _ = @change(Design { ..@design, plate: Plate { ..@design.plate, alloy } })
}

// Takes the cursor to the selection's nearest point, or if it's on one, to the one after that.
pub fn App.next_point(edit self) {
  knots = @design.knots(@selected)
  index = reshape.nearest(knots, @cursor) else return @notice.add(no_points)
  onward = knots[index..] + knots[..index]
  if onward.first_where(knot => knot.at != @cursor) is some(knot) { @cursor = knot.at }
}

pub fn App.grab(edit self) {
  knots = @design.knots(@selected)
  index = reshape.nearest(knots, @cursor) else return @notice.add(no_points)
  halos = reshape.halos(@design, @plan.value, @selected)
  (@cursor, @mode) = (knots[index].at, :moving(Grip { index, halos, before: @design }))
}

// The whole move is one step to undo.
pub fn App.release(edit self) {
  if @mode is :moving(grip) and grip.before != @design { @remember(grip.before) }
  @mode = :choosing
}

pub fn App.insert_point(edit self) {
  if not reshape.is_curve(@design, @selected) { return @notice.add(no_curve) }
  if @design.knots(@selected).any(knot => knot.at == @cursor) {
    return @notice.add("There's a point here already.")
  }

  _ = @change(reshape.with_point(@design, @selected, @cursor))
}

pub fn App.delete_point(edit self) {
  index = @nearest_on_curve() else return @notice.add(no_curve)
  design = reshape.without_point(@design, @selected, index)
    else return @notice.add("A curve needs two points.")
  _ = @change(design)
}

pub fn App.toggle_corner(edit self) {
  index = @nearest_on_curve() else return @notice.add(no_curve)
  _ = @change(reshape.with_corner_toggled(@design, @selected, index))
}

fn App.nearest_on_curve(self) -> Size? {
  if reshape.is_curve(@design, @selected) {
    reshape.nearest(@design.knots(@selected), @cursor)
  } else {
    none
  }
}
