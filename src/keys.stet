// What each key does.
import extra/term_ui as ui
import extra/tui { Event, Key, Mods }
import ./app { App, Step, Zoom }

// Returns false for an event that isn't the editor's, such as Ctrl-C.
pub fn handle(edit app: App, event: Event) -> Bool {
  :key(key, mods) = event else return false
  if mods is not :plain | :shift { return false }

  app.notice.clear()
  match key {
    :left => app.move_cursor(-1, 0)
    :right => app.move_cursor(1, 0)
    :up => app.move_cursor(0, -1)
    :down => app.move_cursor(0, 1)
    :char('.') => app.step = Step.all[(Int(app.step) + 1) % Step.all.size]
    :char('z') => if Zoom.of(app.zoom + 1) is some(zoom) { app.zoom = zoom }
    :char('Z') => if Zoom.of(app.zoom - 1) is some(zoom) { app.zoom = zoom }
    :char('q') => ui.quit()
    :escape => app.cancel()
    else => match app.mode {
      :choosing => choose(edit app, key, mods)
      :drawing(_) => draw(edit app, key)
    }
  }

  true
}

fn choose(edit app: App, key: Key, mods: Mods) {
  match key {
    :tab => app.select_next(if mods == :shift { -1 } else { 1 })
    :char('o') => app.start_outline()
    :char('O') => app.next_shape()
    :char('u') => app.undo()
    :char('U') => app.redo()
    else => {}
  }
}

fn draw(edit app: App, key: Key) {
  match key {
    :char(' ') => app.mark_point(is_corner: false)
    :char('v') => app.mark_point(is_corner: true)
    :backspace => app.unmark_point()
    :enter => app.finish_drawing()
    else => {}
  }
}

// The keys that matter most just now, in two lines.
pub fn hints(app: App) -> Text {
  match app.mode {
    :drawing(_) => """
      Draw the right half of the outline, from the center line round to it again.
      arrows move  Space point  v corner  Backspace unmark  Enter finish  Esc cancel
      """
    :choosing if app.design.outline.is_empty() => """
      Press o to draw the outline, or O for a ready-made one.
      q quit
      """
    :choosing => "o outline  Tab select  u undo  z Z zoom  q quit"
  }
}
