// What each key does.
import extra/term_ui as ui
import extra/tui { Event, Key, Mods }
import ./app { App, Purpose, Step, Zoom }
import ./choices

const no_larger = "There's no larger size of that kind in stock."
const no_smaller = "There's no smaller size of that kind in stock."

// The part of the sidebar that scrolls, when a warning is too long even for the whole screen.
pub const details = "details"
const scroll_rows = 10

// Returns false for an event that isn't the editor's, such as Ctrl-C.
pub fn handle(edit app: App, event: Event) -> Bool {
  :key(key, mods) = event else return false
  if mods is not :plain | :shift or app.mode is :reading(_) { return false }

  app.notice.clear()
  match key {
    :left => app.move_cursor(-1, 0)
    :right => app.move_cursor(1, 0)
    :up => app.move_cursor(0, -1)
    :down => app.move_cursor(0, 1)
    :char('.') => app.step = Step.all[(Int(app.step) + 1) % Step.all.size]
    :char('z') => if Zoom.of(app.zoom + 1) is some(zoom) { app.zoom = zoom }
    :char('Z') => if Zoom.of(app.zoom - 1) is some(zoom) { app.zoom = zoom }
    :page_up => ui.scroll_by(details, -scroll_rows)
    :page_down => ui.scroll_by(details, scroll_rows)
    :char('q') => ui.quit()
    :char('p') => return false  // Printing writes files, so main does it.
    :escape => app.cancel()
    else => match app.mode {
      :choosing => choose(edit app, key, mods)
      :drawing(_) => draw(edit app, key)
      :moving(_) => if key is :enter | :char(' ' | 'g') { app.release() }
      :reading(_) => {}
    }
  }

  true
}

fn choose(edit app: App, key: Key, mods: Mods) {
  match key {
    :tab => app.select_next(if mods == :shift { -1 } else { 1 })
    :char('o') => app.start_outline()
    :char('O') => app.next_shape()
    :char('m') => app.add(:main_stone(app.cursor))
    :char('r') => app.start_row()
    :char('c') => app.add_cluster()
    :char('b') => app.add(:border)
    :char('f') => app.add(:pave)
    :char('x') | :delete => app.remove_part()
    :char('n') => app.next_point()
    :char('g') => app.grab()
    :char('i') => app.insert_point()
    :char('d') => app.delete_point()
    :char('v') => app.toggle_corner()
    :char('k') => app.adjust_part("There are no stones in stock.", choices.next_kind)
    :char('+' | '=') =>
      app.adjust_part(no_larger, (part, stock) => choices.step_largest(part, :larger, stock))
    :char('-') =>
      app.adjust_part(no_smaller, (part, stock) => choices.step_largest(part, :smaller, stock))
    :char(']') =>
      app.adjust_part(no_larger, (part, stock) => choices.step_smallest(part, :larger, stock))
    :char('[') =>
      app.adjust_part(no_smaller, (part, stock) => choices.step_smallest(part, :smaller, stock))
    :char('t') => app.adjust_part("Only a row can taper.", (part, _) => choices.next_taper(part))
    :char(digit) if digit is '1'..='9' => app.adjust_part(
      "Only a cluster has rings.",
      (part, _) => choices.with_rings(part, Int(digit) - Int('0')),
    )
    :char('>') => app.add_to_margin(0.05)
    :char('<') => app.add_to_margin(-0.05)
    :char(')') => app.add_to_thickness(0.1)
    :char('(') => app.add_to_thickness(-0.1)
    :char('a') => app.next_alloy()
    :char('s') => app.open_dialog(:stock)
    :char('$') => app.open_quote()
    :char('?') => app.open_dialog(:help)
    :char('u') => app.undo()
    :char('U') => app.redo()
    else => {}
  }
}

fn draw(edit app: App, key: Key) {
  match key {
    :char(' ') => app.mark_point(is_corner: false)
    :char('v') => app.mark_point(is_corner: true)
    :backspace => app.unmark_point()
    :enter => app.finish_drawing()
    else => {}
  }
}

// The keys that matter most just now, in two lines.
pub fn hints(app: App) -> Text {
  match app.mode {
    :drawing(sketch) => """
      {instruction(sketch.purpose)}
      arrows move  Space point  v corner  Backspace unmark  Enter finish  Esc cancel
      """
    :moving(_) => "arrows move the point  Enter put it down  Esc put it back"
    :reading(_) => ""
    :choosing if app.design.outline.is_empty() => """
      Press o to draw the outline, or O for a ready-made one.
      s stock  ? all keys  q quit
      """
    :choosing => """
      m main stone  r row  c cluster or halo  b border  f fill with pavé  o outline
      Tab select  g grab  u undo  z Z zoom  s stock  p print  ? all keys  q quit
      """
  }
}

table instruction(purpose: Purpose) -> Str {
  :outline => "Draw the right half of the outline, from the center line round to it again."
  :row     => "Draw the row. An end on the center line flows on into its mirror image."
}
