// Parses the kernel's list of Unix sockets, as sock_diag(7) describes it. Unlike /proc/net/unix, it
// says which file each socket is bound to, and not only what that was called at the time.
import cursor
import ./proc_text { KernelId }

pub data BoundSocket {
  inode: Int,  // the socket's own, which is what a descriptor shows
  file: KernelId,
  name: List<u8>,       // as it was passed to bind
  is_connection: Bool,  // An accepted connection has its listener's file and name.
}

const header_size = 16           // struct nlmsghdr
const attribute_header_size = 4  // struct rtattr
const name_attribute = 0         // UNIX_DIAG_NAME
const file_attribute = 1         // UNIX_DIAG_VFS
const datagram_type = 2          // SOCK_DGRAM
const established_state = 1      // TCP_ESTABLISHED

// Returns the sockets that are bound to files, each as its last message has it. Stet's Linux
// targets are all little-endian.
pub fn parse(messages: [u8]) -> List<BoundSocket> {
  var sockets = Map<Int, BoundSocket>(), input = cursor.new(messages)
  while not input.is_at_end() {
    size = Int(input.le32())
    _ = input.bytes(header_size - 4)
    if parse_socket(padded(edit input, size - header_size)) is some(socket) {
      sockets[socket.inode] = socket
    }
  }

  sockets.values()
}

fn parse_socket(message: [u8]) -> BoundSocket? {
  var input = cursor.new(message)
  _family = input.u8()
  socket_type = input.u8()
  state = input.u8()
  _padding = input.u8()
  inode = Int(input.le32())
  _cookie = input.le64()

  var name = List<u8>(), file: KernelId? = none
  while not input.is_at_end() {
    size = Int(input.le16())
    attribute = input.le16()
    value = padded(edit input, size - attribute_header_size)
    if attribute == name_attribute { name = value.cut(0).0 }
    if attribute == file_attribute { file = parse_file(value) }
  }

  // A datagram socket still takes messages at its own name once it's connected.
  is_connection = state == established_state and socket_type != datagram_type
  BoundSocket { inode, file: try file, name, is_connection }
}

// The device is in the kernel's own form here, with the minor number in its low 20 bits.
fn parse_file(value: [u8]) -> KernelId {
  var input = cursor.new(value)
  inode = input.le32()
  device = input.le32()
  KernelId { device: proc_text.device_number(Int(device >> 20), Int(device & 0xfffff)), inode }
}

// Takes `size` bytes, and the padding that rounds them up to a multiple of four.
fn padded(edit input: cursor.Cursor, size: Int) -> [u8] {
  value = input.bytes(size)
  _ = input.bytes((-size).floor_mod(4))
  value
}
