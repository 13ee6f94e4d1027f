// A terminal sends Alt and a key as Esc and that key. extra/term_ui reads each such pair as one
// key, except for Alt-Esc, which it would take for Esc.
import screen_io { ScreenIo }

// This is how a terminal that can tell them apart sends Alt-Esc.
const alt_escape = "\x1b[27;3u"

// Wraps the terminal, and reads two Escs that arrive together as Alt-Esc.
pub data AltEscape {}

pub AltEscape is ScreenIo {
  forward size, palette, is_full_screen, hold, release, draw, write, wait_for_resize, suspend

  fn read(self, max_bytes: Size) -> ScreenIo.read {
    match ScreenIo.read(max_bytes) {
      :bytes(bytes) if bytes.strip_suffix("\x1b\x1b") is some(earlier) =>
        :bytes(concat([earlier, alt_escape]))
      other => other
    }
  }
}
