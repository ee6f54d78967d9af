// Reads keys as they're typed, even while the view is waiting for a search, and keeps them until
// it's ready. So Ctrl-C needn't wait its turn, and a key means the same however long it's kept.
import queue { Queue }
import screen_io { ScreenIo }
import tasks
import extra/tui
import ./view { find_key }

// The codes of the keys that the view hasn't had yet.
pub shared port TypedAhead = Queue<u8> { handle }

fn typed_ahead(take request: queue.Request<u8>) -> queue.Response<u8> { TypedAhead.handle(request) }

const read_size = 4096

// How long the keys before a Ctrl-C have to take effect.
const time_to_catch_up = 250ms

// Fills `TypedAhead` from the terminal. It returns soon after Ctrl-C, or if it's canceled.
pub fn listen() {
  match keep_keys() {
    :ctrl_c => _ = tasks.sleep(time_to_catch_up)
    :no_more_input => {
      // The view ends by itself once it has had the last key.
      queue.close(typed_ahead)
      _ = tasks.sleep(forever)
    }
    :canceled => {}
  }
}

type Stop = ctrl_c | no_more_input | canceled

fn keep_keys() -> Stop {
  var decoder = Decoder { parser: tui.InputParser.new(read_size) }
  while decoder.read_more() {
    while decoder.parser.next_without_alt() is some(event) {
      for byte in code_for(event, decoder.parser.last_bytes()) {
        if not queue.put(typed_ahead, byte) { return :canceled }
      }

      if event is :key(:char('c'), :ctrl) { return :ctrl_c }
    }
  }

  :no_more_input
}

// Most terminals send Esc as a byte that also begins other keys, so that only a pause tells them
// apart. This code for it needs no pause.
const escape_code = "\x1b[27u"

// A paste types nothing, but it clears a notice as any key does. So the view is told of each one,
// with a space in place of its text, which could be of any length.
const paste_code = "\x1b[200~ \x1b[201~"

// Returns what to keep for the view, which has no use for anything but keys and pastes.
fn code_for(event: tui.Event, sent: [u8]) -> [u8] {
  match event {
    :key(:escape, :plain) => escape_code.bytes
    :key(_, _) => sent
    :paste(_) => paste_code.bytes
    else => "".bytes
  }
}

// Turns the terminal's bytes into events.
type Decoder { parser: tui.InputParser, follows_escape: Bool = false }

// Waits for more bytes, or for a pause that ends a key. Returns false if there will be no more.
fn Decoder.read_more(edit self) -> Bool {
  match tasks.limit_waits(@parser.next_timeout() else forever, () => ScreenIo.read(read_size)) {
    :bytes(bytes) => for byte in bytes { @push(byte) }
    :timed_out => {
      @parser.flush()
      @follows_escape = false
    }
    :closed | :canceled | :malformed => return false
  }

  true
}

// The parser would take Esc and ] for a terminal's reply, but nothing here asks for one. So unless
// this byte goes on to a key such as an arrow, an Esc before it is finished first.
fn Decoder.push(edit self, byte: u8) {
  if @follows_escape and byte is not '[' | 'O' { @parser.push(escape_code[1..]) }
  @parser.push([byte])
  @follows_escape = byte == escape_code[0]
}

// The terminal, with its keys taken from `TypedAhead`.
pub data Buffered {}

pub Buffered is ScreenIo {
  forward size, palette, is_full_screen, hold, release, draw, write, wait_for_resize, suspend

  // The screen is drawn after each read. So a read stops at the key that searches, or a run of
  // short searches would show nothing until the last.
  fn read(self, max_bytes: Size) -> ScreenIo.read {
    var bytes: List<u8> = match queue.pop(typed_ahead) {
      :ok(first) => [first]
      :done => return :closed
      :not_yet => return :canceled
    }

    while bytes.size < max_bytes and not bytes.ends_with([find_key]) {
      :ok(next) = queue.try_pop(typed_ahead) else break
      bytes.push(next)
    }

    :bytes(bytes)
  }
}
