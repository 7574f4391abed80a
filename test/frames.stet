// What the tests and the scripts share for passing packets through a box. It's a plain module,
// since a script can't import a .tests file.
import inflight { Kind, Middlebox, Packet, Side, Window }

// A packet that owns its payload, so that it can wait on a wire or be compared later.
pub data Frame { sender: Side, kind: Kind, seq: u32, ack: u32?, window: Int, payload: List<u8> }

pub fn Frame.of(sender: Side, packet: Packet) -> Frame {
  Packet { kind, seq, ack, window, payload } = packet
  Frame { sender, kind, seq, ack, window, payload: copy payload }
}

pub fn Frame.packet(self) -> Packet {
  Packet { kind: @kind, seq: @seq, ack: @ack, window: @window, payload: @payload }
}

// Passes a frame through a box, and returns those that leave.
pub fn relay(edit box: Middlebox, frame: Frame) -> List<Frame> {
  var frames = List<Frame>()
  box.pass(frame.sender, frame.packet(), out => frames.push(Frame.of(frame.sender, out)))
  frames
}

// How far a sequence number is past another, allowing for numbers that wrap.
pub fn offset(seq: u32, first_seq: u32) -> Int { i32.wrap(seq -% first_seq) }

// The number of each side's first byte, and the window on its SYN. The defaults are README.md's.
pub data Handshake {
  client_seq: u32 = 100,
  server_seq: u32 = 500,
  client_window: Window = 1000,
  server_window: Window = 1000,
}

// Both sides number their bytes from the same place, and have the same window.
pub fn Handshake.symmetric(seq: u32, window: Window) -> Handshake {
  Handshake { client_seq: seq, server_seq: seq, client_window: window, server_window: window }
}

pub fn Handshake.syn(self, sender: Side) -> Packet {
  match sender {
    :client => Packet { kind: :syn, seq: @client_seq -% 1, window: @client_window }
    :server => Packet {
      kind: :syn,
      seq: @server_seq -% 1,
      ack: @client_seq,
      window: @server_window,
    }
  }
}

pub fn shake_hands(edit box: Middlebox, handshake: Handshake = Handshake {}) {
  for sender in [Side.client, Side.server] {
    box.pass(sender, handshake.syn(sender), _ => {})
  }
}
