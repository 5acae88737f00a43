// What each key does.
import extra/term_ui as ui
import extra/tui { Event }
import ./app { App, Step, Zoom }

// Returns false for an event that isn't the editor's, such as Ctrl-C.
pub fn handle(edit app: App, event: Event) -> Bool {
  :key(key, mods) = event else return false
  if mods is not :plain | :shift { return false }

  app.notice.clear()
  match key {
    :left => app.move_cursor(-1, 0)
    :right => app.move_cursor(1, 0)
    :up => app.move_cursor(0, -1)
    :down => app.move_cursor(0, 1)
    :char('.') => app.step = Step.all[(Int(app.step) + 1) % Step.all.size]
    :char('z') => if Zoom.of(app.zoom + 1) is some(zoom) { app.zoom = zoom }
    :char('Z') => if Zoom.of(app.zoom - 1) is some(zoom) { app.zoom = zoom }
    :tab => app.select_next(if mods == :shift { -1 } else { 1 })
    :char('q') => ui.quit()
    else => {}
  }

  true
}

pub fn hints(_app: App) -> Text { "Tab select  z Z zoom  q quit" }
