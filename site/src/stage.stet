// The cake that's being played. A word can be spelled on it by tapping tiles, or by dragging.
import browser
import ./cake_canvas { CakeCanvas }
import ./controls
import ./flowing
import ./picture/dome
import ./picture/point { Point }
import ./picture/pointing
import ./picture/scene { Scene }
import ./session
import ./tiles { Tile }

// A drag has to go well into a tile, so that cutting a corner doesn't add a letter.
const drag_target = 0.75

pub view Stage() {
  // The pointer that's spelling, and the last tile that it added.
  var drag: (Int, Tile)? = none
  var is_over_tile = false

  // The pointers that are down, and began on a tile.
  var held = Set<Int>()

  fn press(event: PointerEvent) {
    if event.button != 0 { return }
    tile = tile_under(event, 1.0) else return
    session.tap(tile)
    @drag = (event.id, tile)
    @held.add(event.id)
  }

  fn move(event: PointerEvent) {
    @is_over_tile = not session.played.is_finished() and tile_under(event, 1.0) is not none
    (pointer, last) = @drag else return
    tile = tile_under(event, drag_target) else return
    if pointer == event.id and last.runs_into(tile) and session.preview.can_enter(tile) {
      session.tap(tile)
      @drag = (pointer, tile)
    }
  }

  fn release(event: PointerEvent) {
    @drag = none
    _ = @held.swap_remove(event.id)
  }

  // A style can only stop scrolling on all of a canvas, and its picture may fill the window.
  fn stop_scrolling_from_tiles(element: HTMLElement) {
    element.on_touchmove(
      touch => if not @held.is_empty() { touch.prevent_default() },
      passive: false,
    )
  }

  // Another tab can finish the cake while a word is half typed in this one.
  preview = if session.played.is_finished() { none } else { some(session.preview) }

  <div class="stage" class.over-tile={@is_over_tile} on.mount={stop_scrolling_from_tiles(element)}>
    <CakeCanvas
      shown={Scene { game: session.played, preview, hinted: session.hinted, time: flowing.time }}
      aria-label="The cake"
      aria-describedby="rows"
      on.pointerdown={press(event)}
      on.pointermove={move(event)}
      on.pointerup={
        release(event)
        controls.focus_field()
      }
      on.pointercancel={release(event)}
    />
    <Rows/>
  </div>
}

fn tile_under(event: PointerEvent, scale: F64) -> Tile? {
  at = Point { x: event.x, y: event.y } * (dome.width / event.width)
  pointing.tile_at(session.cake, at, scale)
}

// The cake in words, for someone who can't see it.
view Rows() {
  <ol id="rows" class="sr-only">
    for number, row in tiles.to_rows(session.cake) key number {
      <li>{row.map(tile => describe(tile) + hint_note(tile)).join(", ")}</li>
    }
  </ol>
}

fn describe(tile: Tile) -> Text {
  if session.played.glazed.has(tile) { return "{tile.capital()} glazed" }
  if not session.preview.fresh.has(tile) { return tile.capital() }

  // As on the canvas, a word that wouldn't count only outlines its tiles.
  state = if session.preview.refusal() is none { "marked" } else { "outlined" }
  "{tile.capital()} {state}"
}

fn hint_note(tile: Tile) -> Str {
  if session.hinted.has(tile) { " hinted" } else { "" }
}
