import ./fake_machine { socket_message }

const file = KernelId { device: 0x10002c, inode: 77 }

test "bound sockets are listed with their files, whatever the padding of their names" {
  name = each("a", "ab", "abc", "abcd")
  messages = socket_message(5, name, file)
    + socket_message(6, "\0abstract", none)
    + socket_message(7, "/run/b", file, state: 1)
  expect parse(messages) == [
    BoundSocket { inode: 5, file, name: name.bytes, is_connection: false },
    BoundSocket { inode: 7, file, name: "/run/b".bytes, is_connection: true },
  ]
}

test "a socket that's listed again counts once, as it was last seen" {
  messages = socket_message(5, "a", file, state: 7) + socket_message(5, "a", file, state: 1)
  expect parse(messages) == [BoundSocket { inode: 5, file, name: "a".bytes, is_connection: true }]
}

expect not parse(socket_message(5, "log", file, socket_type: 2, state: 1))[0].is_connection

test "a message that's cut short is refused" {
  message = socket_message(5, "a.sock", file)
  expect parse(message[..each(1..message.size)]) fails cursor.Error { .. }
}

test "no damage to a message makes the parser panic" (position: u8, byte: u8) {
  var message = socket_message(5, "a.sock", file)
  message[Int(position) % message.size] = byte
  expect (parse(message) catch _ { [] }).size <= 1
}
