// What the processes send: one datagram for each checkpoint, such as "arm sense".
import printf
import ./plans

const excerpt_bytes = 100

// An unreadable message keeps its beginning, in a form that's safe to print.
pub type Message = checkpoint(process: Text, name: Text) | unreadable(excerpt: Text)

pub fn parse(datagram: [u8]) -> Message {
  // The names are just as they were sent, so nothing illegal can be read as something legal.
  claim if result is :checkpoint(process, name) {
    datagram.utf8_lossy().trim() == "{process} {name}"
  }

  text = datagram.utf8_lossy()
  if text.trim().cut(' ') is (process, some(name))
      and plans.is_name(process)
      and plans.is_name(name) {
    return :checkpoint(process, name)
  }

  :unreadable(printf.replace_control_chars(text.first_bytes(excerpt_bytes)))
}

expect parse(each("arm sense", "arm sense\n", "arm sense\r\n")) == :checkpoint("arm", "sense")
expect parse(each("", "arm", "arm ", "arm sense now", "arm sense\narm plan")) is :unreadable(_)
expect parse("Arm SENSE") == :checkpoint("Arm", "SENSE")
expect parse(each("arm sense\u{0}", "arm  sense", "arm\tsense", "arm sensé")) is :unreadable(_)
expect parse([0x1b, 'c', 0xff]) == :unreadable("\u{fffd}c\u{fffd}")
expect parse("x".repeat(60_000)) == :unreadable("x".repeat(excerpt_bytes))

test "two names are read back as they were sent" (process: plans.Name, name: plans.Name) {
  expect parse("{process} {name}") == :checkpoint(process, name)
}
