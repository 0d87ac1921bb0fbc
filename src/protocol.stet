// The lines that clients send and receive. README.md describes them.
import ./diagram { Edit, Name, Place, Value }

pub type Command = show | change(Edit)

pub fn parse_command(line: [u8]) -> Command? {
  words = (try line.utf8()).words().list()
  match words {
    ["SHOW"] => :show
    else => :change(try parse_edit(words))
  }
}

fn parse_edit(words: [Str]) -> Edit? {
  match words {
    ["NEW", box, value, x, y] => {
      :new_box(try Name.of(box), try Value.of(value), try parse_place(x, y))
    }
    else => none
  }
}

fn parse_place(x: Str, y: Str) -> Place? {
  Place { x: try i32.of(try x.to_int()), y: try i32.of(try y.to_int()) }
}

pub fn format_edit(change: Edit) -> Text {
  match change {
    :new_box(box, value, place) => "NEW {box} {value} {place.x} {place.y}"
  }
}
