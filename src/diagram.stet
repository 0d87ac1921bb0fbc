// A box-and-arrow diagram, and the edits that change it.

// The name of a box or a variable.
pub type Name = Text where is_name(it)

// What a box holds. Values are compared as text, so 7 and 07 differ.
pub type Value = Text where is_value(it)

fn is_name(text: Str) -> Bool {
  1 <= text.size <= 32
    and text != "null"
    and text.bytes.all(byte => byte.is_letter() or byte.is_digit() or byte == '_')
}

fn is_value(text: Str) -> Bool {
  1 <= text.size <= 64 and text.chars.all(char => char != ' ' and not char.is_unsafe_to_print())
}

pub data Place { x: i32, y: i32 }

// A box in the diagram.
pub data Node { value: Value, place: Place }

pub type Diagram { pub readonly boxes: Map<Name, Node> = Map() }

pub fn Diagram.new() -> Diagram { Diagram {} }

pub type Edit = new_box(box: Name, value: Value, place: Place)

// Why an edit makes no sense for a diagram.
pub type Misfit = name_taken

pub fn Diagram.apply(edit self, change: Edit) fails Misfit {
  match change {
    :new_box(box, value, place) => {
      if @boxes.has(box) { fail Misfit.name_taken }
      @boxes[box] = Node { value, place }
    }
  }
}

// Returns the edits that draw this diagram on an empty board.
pub fn Diagram.drawing(self) -> List<Edit> {
  @boxes.map((box, node) => Edit.new_box(box, node.value, node.place))
}
